.cassette { display: block; width: 100%; overflow: visible; user-select: none }
.cassette { cursor: grab; touch-action: none }
.held { cursor: grabbing }
