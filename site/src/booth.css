.draggable { cursor: grab; touch-action: none }
.draggable:active { cursor: grabbing }

/* The last race is timed by the lift, so even a phone has to show it from the bell. */
.whole { --widest: 100cqw }
