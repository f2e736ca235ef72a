stet 56 sha384:658c0ceddce032c2ec93ad0d6c2df790ca35b82e3f3ce2910de0543e517042ed50e513aa28f6096ac7d51be6bb79e9c1

// The sites that the page may load from or send to. It checks each address against this as it runs (stet doc NEEDS, Pages).
limits site
  may connect to self

  // Whatever is heard has passed the mute switch in sound.stet.
  only site/src/speaker, site/src/synth may use Media
  only site/src/speaker may use site/src/synth.stet

  // So that muting hides nothing, no view or rule of the duel can ask whether the page is muted.
  only site/src/app, site/src/commands, site/src/toolbar may use site/src/sound.stet

ui site/
