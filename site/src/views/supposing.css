.upshot { font-weight: 700; }
