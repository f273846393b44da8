.draggable { cursor: grab; touch-action: none }
.draggable:active { cursor: grabbing }
