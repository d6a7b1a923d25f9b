.whole { white-space: nowrap; }
