.arena { position: relative; user-select: none; -webkit-user-select: none }
svg { display: block; width: 100%; overflow: visible }
