title: A Little Waltz
tempo: 90  // beats a minute
beats: 3   // in a bar, or 4 if this is left out

melody: r:2 G5 | E6:3/2 D6:1/2 C6 |
chords: r:3    | C5+E5:2 r        |
melody: Bb5 A5 F#5 | G5:3      |
chords: D5:2 r     | B4+D5:2 r |
