// A short canon for two flutes, with one note that is too low for them.
range C4 to C7

theme  = D5 E5:1/2 F#5:1/2 A5:2
answer = transpose(theme, down P4)
mirror = invert(answer, around G4)

play layer(theme r, r answer)
     reverse(mirror)
