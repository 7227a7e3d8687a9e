.whole { white-space: normal }
