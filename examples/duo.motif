// The clarinet reads a tone above what is heard, and the flute's last note is too low.
instrument flute C4 to C7
instrument clarinet D3 to Bb6, sounds down M2

theme = E4 D#4

play layer(on(theme, clarinet), on(transpose(theme, down M3), flute)) E3
