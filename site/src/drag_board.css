.drag-board { touch-action: none }
.drag-board :global(.part) { cursor: grab }
.drag-board:active :global(.part) { cursor: grabbing }
