// The timed list, and what each transformation does to it.
import server/scenarios
import /src/main { plays, run_script, with_tool }

test "named motifs are played one after another" with scenarios {
  with_tool(() => {
    expect run_script("a = C4:1/2 r:1/3\nplay a a B#3:2")
      == plays(["0 1/2 C4 60", "5/6 1/2 C4 60", "5/3 2 B#3 60"])
    expect run_script("play r") == plays([])
  })
}

test "the spec's example: D up two letters and four semitones is F sharp" with scenarios {
  with_tool(() => {
    expect run_script("play transpose(D4, up 2 letters 4 semitones)") == plays(["0 1 F#4 66"])
    expect run_script("play transpose(D4, up M3) transpose(D4, up d4)")
      == plays(["0 1 F#4 66", "1 1 Gb4 66"])
  })
}

test "a motif is mirrored around a note, and is itself unchanged" with scenarios {
  with_tool(() => {
    expect run_script("a = E4 G4\nplay invert(a, around C4) a")
      == plays(["0 1 Ab3 56", "1 1 F3 53", "2 1 E4 64", "3 1 G4 67"])
  })
}

test "inversion and transposition each spell a note by both counts" with scenarios {
  script = """
    theme = D4 F#4:1/2 Bb4:1/2
    play invert(theme, around F4) transpose(D4, up 2 letters 4 semitones) transpose(D4, up d4)
    """
  with_tool(() => {
    expect run_script(script)
      == plays(["0 1 Ab4 68", "1 1/2 Fb4 64", "3/2 1/2 C4 60", "2 1 F#4 66", "3 1 Gb4 66"])
  })
}

test "a note is listed with a count of its accidentals only if it has more than six"
    with scenarios {
  with_tool(() => {
    expect run_script("play transpose(C######4, up A1) C[2b]4")
      == plays(["0 1 C[7#]4 67", "1 1 Cbb4 58"])
  })
}

test "layered notes are listed by time, then from low to high, and unisons stay" with scenarios {
  with_tool(() => {
    expect run_script("play layer(G4 E4, C4:2, B#3) D4")
      == plays(["0 2 C4 60", "0 1 B#3 60", "0 1 G4 67", "1 1 E4 64", "2 1 D4 62"])
  })
}

test "reversal keeps uneven parts aligned, with triplets against fifths of a beat" with scenarios {
  with_tool(() => {
    expect run_script("play reverse(layer(C5:1/3 D5:2/3 E5, C3:1/5 G3:4/5))")
      == plays(["0 1 E5 76", "1 4/5 G3 55", "1 2/3 D5 74", "5/3 1/3 C5 72", "9/5 1/5 C3 48"])
    expect run_script("play reverse(layer(C5:1/3 D5:2/3 E5 r:1/2, C3:1/5 G3:4/5))") == plays([
      "1/2 1 E5 76", "3/2 4/5 G3 55", "3/2 2/3 D5 74", "13/6 1/3 C5 72", "23/10 1/5 C3 48",
    ])
  })
}
