stet 56 sha384:658c0ceddce032c2ec93ad0d6c2df790ca35b82e3f3ce2910de0543e517042ed50e513aa28f6096ac7d51be6bb79e9c1

// The sites that the page may load from or send to. It checks each address against this as it runs (stet doc NEEDS, Pages).
limits site
  may connect to self

  // What only the puppeteer sees can't be drawn on the cloth, or on the audience's side of it.
  only site/src/booth, site/src/foyer, site/src/guides may use site/src/backstage.stet
  only site/src/booth may use site/src/guides.stet, site/src/desk.stet
  only site/src/app may use site/src/booth.stet, site/src/foyer.stet

ui site/
