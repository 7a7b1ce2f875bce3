.cassette {
  display: block;
  width: 100%;
  overflow: visible;
  cursor: grab;
  touch-action: none;
  user-select: none;
}

.held { cursor: grabbing }
