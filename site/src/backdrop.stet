// The dyed leather behind each scene. None of it can be touched.
import ./art/lace { Spot, curve }
import ./art/landscape { cloud, hills, minaret, moon, mountain, rampart, reeds, river, stars, sun }
import ./art/plants
import ./tale { Chapter }

pub view Backdrop(chapter: Chapter) {
  match chapter {
    :palace => {
      <path class="far" d={hills(500.0, 90.0, 420.0, 0.6)}/>
      <path class="middle" d={minaret(50.0, 200.0, 44.0) + minaret(385.0, 250.0, 36.0)}/>
      <path class="far" d={minaret(215.0, 215.0, 96.0) + minaret(690.0, 300.0, 34.0)}/>
      <path class="middle" d={moon((1080.0, 115.0)) + cloud((860.0, 190.0)) + stars(16)}/>
      <path class="near" d={reeds((845.0, 545.0)) + reeds((1040.0, 545.0))}/>
      <Tree root={(1450.0, 545.0)} height={300.0} seed={4}/>
    }
    :orchard => {
      <path class="far" d={hills(480.0, 110.0, 520.0, 0.2)}/>
      <path class="middle" d={moon((1180.0, 105.0)) + cloud((900.0, 130.0))}/>
      <Tree root={(40.0, 545.0)} height={300.0} seed={7}/>
      <Tree root={(770.0, 545.0)} height={290.0} seed={12}/>
      <Tree root={(1460.0, 545.0)} height={400.0} seed={3}/>
      <g class="landmark"><Tree root={(300.0, 545.0)} height={450.0} seed={9}/></g>
      <path class="stalk" d="M300 400Q330 310 372 286Q398 274 400 296"/>
    }
    :wood => {
      <path class="far" d={hills(510.0, 70.0, 300.0, 1.0)}/>
      for x in [90, 620, 980, 1440] {
        <Tree root={(F64(x), 545.0)} height={F64(470 + x % 7 * 12)} seed={x}/>
      }
    }
    :gorge => {
      <path class="far" d={mountain((170.0, 170.0), 380.0)}/>
      <path class="far" d={mountain((700.0, 230.0), 400.0)}/>
      <path class="far" d={mountain((1150.0, 250.0), 420.0)}/>
      <path class="middle" d={cloud((520.0, 150.0)) + moon((790.0, 90.0)) + stars(12)}/>
      <Tree root={(1450.0, 545.0)} height={260.0} seed={5}/>
    }
    :stair => {
      <path class="far" d={mountain((220.0, 220.0), 400.0)}/>
      <path class="far" d={mountain((900.0, 90.0), 480.0)}/>
      <path class="middle" d={moon((170.0, 100.0)) + cloud((1090.0, 130.0))}/>
      <Tree root={(1420.0, 415.0)} height={350.0} seed={21}/>
      <path class="near" d={reeds((1120.0, 415.0)) + reeds((900.0, 415.0)) + reeds((40.0, 580.0))}/>
    }
    :well => {
      <path class="far" d={hills(440.0, 150.0, 560.0, 0.0)}/>
      <path class="middle" d={cloud((640.0, 170.0)) + cloud((1000.0, 110.0)) + stars(18)}/>
      <path
        class="near"
        d={reeds((1190.0, 425.0)) + reeds((1420.0, 425.0)) + reeds((500.0, 545.0))}
      />
      <path class="near" d={well}/>
      <Tree root={(30.0, 545.0)} height={380.0} seed={2}/>
    }
    :summit => {
      <path class="far" d={mountain((160.0, 390.0), 330.0)}/>
      <path class="far" d={mountain((700.0, 350.0), 360.0)}/>
      <path class="middle" d={cloud((1060.0, 330.0)) + cloud((130.0, 280.0)) + stars(34)}/>
    }
    :river => {
      <path class="far" d={hills(500.0, 80.0, 480.0, 0.4)}/>
      <path class="far" d={mountain((70.0, 250.0), 330.0)}/>
      <path class="middle" d={sun((420.0, 125.0)) + cloud((1040.0, 130.0))}/>
      <path class="middle" d={river(321, 1140, 572.0)}/>
      <path class="near" d={river(340, 1140, 598.0)}/>
      <path class="near" d={reeds((290.0, 545.0)) + reeds((1215.0, 545.0))}/>
      <Tree root={(120.0, 545.0)} height={380.0} seed={14}/>
      <Tree root={(1400.0, 545.0)} height={470.0} seed={6}/>
    }
    :town => {
      <path class="far" d={hills(470.0, 90.0, 380.0, 0.9)}/>
      <path class="far" d={minaret(800.0, 260.0, 60.0) + minaret(1130.0, 210.0, 84.0)}/>
      <path class="middle" d={minaret(950.0, 200.0, 36.0) + minaret(1465.0, 250.0, 32.0)}/>
      <path class="middle" d={rampart(650, 1500, 430.0)}/>
      <path class="middle" d={sun((690.0, 100.0)) + cloud((400.0, 150.0))}/>
      <Tree root={(250.0, 545.0)} height={330.0} seed={17}/>
      <Tree root={(500.0, 545.0)} height={250.0} seed={8}/>
    }
    :home => {
      <path class="far" d={hills(500.0, 90.0, 420.0, 2.0)}/>
      <path class="far" d={minaret(850.0, 215.0, 96.0)}/>
      <path class="middle" d={minaret(690.0, 280.0, 36.0) + minaret(1000.0, 260.0, 34.0)}/>
      <path class="middle" d={sun((520.0, 300.0)) + cloud((610.0, 120.0))}/>
      <path class="near" d={reeds((420.0, 545.0)) + reeds((940.0, 545.0)) + lift_chain}/>
      <Tree root={(250.0, 545.0)} height={400.0} seed={11}/>
    }
  }
}

const lift_chain = curve((1170.0, 146.0), (1170.0, 380.0), (1170.0, 614.0)).dots(48, 3.5)

const well = "M130 545V485H122V472H140V385H116L185 335L254 385H230V472H248V485H240V545Z"
  + "M149 472V404H183V436H175L178 456H192L195 436H187V404H221V472ZM149 385H221V397H149Z"

view Tree(root: Spot, height: F64, seed: Int) {
  tree = plants.tree(root, height, seed)

  <g class="tree"><path d={tree.wood}/><path d={tree.leaves}/></g>
}
