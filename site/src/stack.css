.turntable { display: block; width: 100%; cursor: grab; touch-action: pan-y; user-select: none }
.turntable:active { cursor: grabbing }
.dial { max-width: 26rem; margin-inline: auto }
