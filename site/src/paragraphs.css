p { margin: 0; white-space: pre-line }
p + p { margin-block-start: .8em }
