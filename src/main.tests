// Runs the real main on a simulated machine. The tests that do so are in transcripts/, by subject.
import server/scenarios { run_command }

// All that a game prints. The seed sets the deal, and so what each typed line does.
pub fn transcript(input: Str, seed: Int) -> Text {
  var printed = ""
  scenarios.run(main, autostart: false, () => {
    run = run_command("--seed {seed}", input: input)
    expect run.exit_code == 0 and run.stderr == ""
    printed = run.stdout
  })

  printed
}

pub fn text_after(printed: Str, marker: Str) -> Text {
  printed.cut_text(marker).1 else panic("the transcript has the marker")
}

// What's printed for the line, after these moves. The prompt that was there has to follow at once,
// and the ledger has to be as it was.
pub fn answer_to(line: Str, moves: Str, seed: Int) -> Text {
  (before, some(ledger)) = transcript(moves, seed).cut_text("\nLedger") else panic("a game ends so")
  after = text_after(transcript("{moves}{line}\n", seed), before)
  expect after.ends_with("\nLedger{ledger}")

  lines = after.cut_text("\nLedger").0.lines()
  prompt_at = lines.find_where(each => each.starts_with("Pick a") or each.starts_with("Claim a"))
    else panic("the player is asked again")
  expect before.ends_with("{lines[prompt_at..].join("\n")}\n")
  lines[..prompt_at].join("\n")
}
