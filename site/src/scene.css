.scene { position: relative; border-radius: 14px; overflow: hidden }
svg { display: block; width: 100% }
