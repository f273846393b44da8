{
  "line": "One day the sun did not rise. “It is only a lamp,” said the old nurse, “and someone has let it go out.”",
  "hint": "Leave the cat on the lift. Wait at the bell as a giant, and run as the lift lands. Shrink, and take her in.",
  "remark": "The portcullis is waiting, since his head has met the roof. Move him toward the cloth.",
  "power": "Too blurred to lift, too sharp for thorns."
}
