// Starts on data that earlier releases saved, and reads its history.
//
// support/earlier_state.gz is state.1 from their data folder, with `planning_team`'s worksheet in
// it. The release before commit e723aac, which kept no replaced words, saved all but the newest
// five entries. The one at commit 52914c8 saved those.
import gzip
import test_tabs { css }
import server/scenarios { kill, start }
import ./main
import ./support/clients { signed_in }

with scenarios, test_tabs

const earlier_state: [u8] = embed "support/earlier_state.gz"

// A test can't check a real password's hash, so this adds a chief engineer to read with.
fn play_on_earlier_data(scene: fn()) {
  settings: [Str] = ["ADMIN_EMAIL=reader@example.com", "ADMIN_PASSWORD=a-password"]
  state = gzip.decompress(earlier_state, 1_000_000)
  scenarios.run(main.main, settings: settings, files: [("data/state.1", state)], scene)
}

// Gives each entry's lines and badges with " | " between them, newest first.
fn entries() -> List<Text> {
  tab = signed_in("reader").open_tab("/")
  tab.click("Other?")
  tab.click("History")
  List.filled_by(tab.count(css(".history li")), i => {
    tab.texts(css(".history li:nth-child({i + 1}) :is(p, small, .badge)")).join(" | ")
  })
}

test "edits from before the history kept replaced words read as they did, with no other line" {
  play_on_earlier_data(() => {
    expect entries()[10..13] == [
      "Chief engineer edited the description of Delta.",
      "Chief engineer renamed the option Slots to A/B.",
      "Chief engineer edited the question or its background, as “Other?”.",
    ]
  })
}

test "earlier removals and finishes show what they recorded, even after a restart" {
  play_on_earlier_data(() => {
    shown = entries()
    expect shown.size == 28
    expect shown[0]
      == "Chief engineer removed the criterion Cost. | This cancelled “Haggling” (Cost for A/B, 2 days)."
    expect shown[2]
      == "Chief engineer removed the option USB. | This cancelled “Field trial” (Recovery for USB, 5 days)."
    expect shown[3].split_text(" | ").list() == [
      "Bob finished “Quotes” (Cost for Delta and USB, 5 days).",
      "Three quotes",
      "Delta: 6–9 before, 6–8 after",
      "USB: 5–8 before, 6–8 after",
      "USB: replaced the evidence, which was “A guess”",
      "USB: emptied the next step, which was “Haggle”",
    ]

    // This one replaced evidence too, which its release didn't record.
    expect shown[5]
      == "Ann finished “Power cuts” (Recovery for Delta, 6 days). | Most recovered | Delta: 3–8 before, 3–7 after"

    kill()
    start([])
    expect entries() == shown
  })
}
