title: Ode to Joy
tempo: 100
beats: 4

melody: E6 E6 F6 G6 | G6 F6 E6 D6 | C6 C6 D6 E6 | E6:3/2 D6:1/2 D6:2 |
chords: G5+C6:2 r:2 | G5+B5:2 r:2 | E5+A5:2 r:2 | G5+C6:2 F5+B5:2    |
bass:   C5:2 r:2    | G4:2 r:2    | A4:2 r:2    | G4:4               |

melody: E6 E6 F6 G6  | G6 F6 E6 D6 | C6 C6 D6 E6  | D6:3/2 C6:1/2 C6:2 |
chords: G5+Bb5:2 r:2 | A5+C6:2 r:2 | E5+G5:2 r:2  | F5+B5:2 E5+G5:2    |
bass:   C5:2 r:2     | F4:2 r:2    | G4:2 r:2     | G4:2 C5:2          |

melody: D6 D6 E6 C6 | D6 E6:1/2 F6:1/2 E6 C6 | D6 E6:1/2 F6:1/2 E6 D6 | C6 D6 G5:2    |
chords: G5+B5:2 r:2 | G5+B5:2 r:2            | B5:2 G#5:2             | E5 F#5 D5:2   |
bass:   G4:2 r:2    | G4:2 r:2               | G4:2 E4:2              | A4 D5 G4+B4:2 |

melody: E6 E6 F6 G6  | G6 F6 E6 D6 | C6 C6 D6 E6 | D6:3/2 C6:1/2 C6:2 |
chords: G5+Bb5:2 r:2 | A5+C6:2 r:2 | E5+G5:2 r:2 | F5+B5:2 E5+G5:2    |
bass:   C5:2 r:2     | F4:2 r:2    | G4:2 r:2    | G4:2 C5:2          |
