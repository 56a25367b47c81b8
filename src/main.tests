// Runs the real main on a simulated machine. The tests that do so are in transcripts/, by subject.
import server/scenarios { run_command }

// All that a game prints. The seed sets the deal, and so what each typed line does.
pub fn transcript(input: Str, seed: Int) -> Text {
  var printed = ""
  scenarios.run(main, autostart: false, () => {
    run = run_command("--seed {seed}", input: input)
    expect run.exit_code == 0 and run.stderr == ""
    printed = run.stdout
  })

  printed
}

pub fn text_after(printed: Str, marker: Str) -> Text {
  printed.cut_text(marker).1 else panic("the transcript has the marker")
}

// All that's printed by the time the player is asked again, after these moves.
fn until_asked(moves: Str, seed: Int) -> Text { transcript(moves, seed).cut_text("\n\nLedger").0 }

fn last_prompt(printed: Str) -> Text {
  lines = printed.lines()
  first = lines.find_last_where(line => not line.starts_with("Or ")) else panic("there's a prompt")
  lines[first..].join("\n")
}

// What the player is asked after these moves.
pub fn prompt_after(moves: Str, seed: Int) -> Text { last_prompt(until_asked(moves, seed)) }

// What's printed for a line that's typed after these moves. This also checks that the line costs
// nothing: the same prompt follows at once, and the rest of the game, through any `later` moves to
// the ledger, is just as it would have been without it.
pub fn answer_to(line: Str, moves: Str, seed: Int, later: Str = "") -> Text {
  asked = until_asked(moves, seed)
  rest = "\n{last_prompt(asked)}{text_after(transcript("{moves}{later}", seed), asked)}"
  printed = text_after(transcript("{moves}{line}\n{later}", seed), "{asked}\n")
  expect printed.ends_with(rest)
  printed.trim_suffix(rest)
}
