.badge { height: auto; max-width: 100%; font-size: .875rem; white-space: normal }
