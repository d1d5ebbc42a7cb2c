// Starts on data that earlier releases saved, and reads its history.
//
// support/earlier_state.gz is state.1 from their data folder. Its worksheet "Other?" began as
// `planning_team`'s. The release before commit e723aac, which kept no replaced words, saved all but
// its newest five entries. The one at commit 52914c8 saved those, and all of "Which modem?".
import gzip
import test_tabs { css }
import server/scenarios { kill, start }
import ./main
import ./support/clients { signed_in }

with scenarios, test_tabs

const earlier_state: [u8] = embed "support/earlier_state.gz"

// A test can't check a real password's hash, so this adds a chief engineer to read with.
fn play_on_earlier_data(scene: fn()) {
  settings: [Str] = ["ADMIN_EMAIL=reader@example.com", "ADMIN_PASSWORD=a-password"]
  state = gzip.decompress(earlier_state, 1_000_000)
  scenarios.run(main.main, settings: settings, files: [("data/state.1", state)], scene)
}

// Gives each entry's lines and badges with " | " between them, newest first.
fn entries(question: Str) -> List<Text> {
  tab = signed_in("reader").open_tab("/")
  tab.click(question)
  tab.click("History")
  List.filled_by(tab.count(css(".history li")), i => {
    tab.texts(css(".history li:nth-child({i + 1}) :is(p, small, .badge)")).join(" | ")
  })
}

test "edits from before the history kept replaced words read as they did, with no other line" {
  play_on_earlier_data(() => {
    expect entries("Other?")[10..13] == [
      "Chief engineer edited the description of Delta.",
      "Chief engineer renamed the option Slots to A/B.",
      "Chief engineer edited the question or its background, as “Other?”.",
    ]
  })
}

test "earlier removals and finishes show what they recorded, even after a restart" {
  play_on_earlier_data(() => {
    shown = entries("Other?")
    expect shown.size == 28
    expect shown[0]
      == "Chief engineer removed the criterion Cost. | This cancelled “Haggling” (Cost for A/B, 2 days)."
    expect shown[2]
      == "Chief engineer removed the option USB. | This cancelled “Field trial” (Recovery for USB, 5 days)."
    expect shown[3].split_text(" | ").list() == [
      "Bob finished “Quotes” (Cost for Delta and USB, 5 days).",
      "Three quotes",
      "Delta: 6–9 before, 6–8 after",
      "USB: 5–8 before, 6–8 after",
      "USB: replaced the evidence, which was “A guess”",
      "USB: emptied the next step, which was “Haggle”",
    ]

    // This one replaced evidence too, which its release didn't record.
    expect shown[5]
      == "Ann finished “Power cuts” (Recovery for Delta, 6 days). | Most recovered | Delta: 3–8 before, 3–7 after"

    kill()
    start([])
    expect entries("Other?") == shown
  })
}

test "each of the other kinds of entry reads as it did" {
  play_on_earlier_data(() => {
    expect entries("Which modem?").reversed() == [
      "Chief engineer started this worksheet.",
      "Chief engineer added the option LoRa.",
      "Chief engineer added the option LTE.",
      "Chief engineer added the criterion Cost, with a weight of 3, for Ann to score.",
      "Chief engineer changed the question from “Which radio?” to “Which modem?”. | Added the background “Indoors”",
      "Chief engineer renamed the option LoRa to LoRaWAN. | Added the description “Long range”",
      "Chief engineer changed Cost: weight from 3 to 4.",
      "Ann scored Cost for LoRaWAN as 5–9.",
      "Ann scored Cost for LTE as 1–2. | Ruled out LTE",
      "Ann changed Cost for LTE from 1–2 to 1–6. | Brought back LTE",
      "Chief engineer changed the budget from 0 days to 5 days.",
      "Ann proposed “Quotes” (Cost for LTE, 2 days).",
      "Ann changed “Quotes” (Cost for LTE, 2 days) to “Quotes” (Cost for LTE, 3 days).",
      "Ann withdrew “Quotes” (Cost for LTE, 3 days).",
      "Ann proposed “Audit” (Cost for LTE, 1 day).",
      "Chief engineer approved “Audit” (Cost for LTE, 1 day), due Dec 31, 9999.",
      "Chief engineer cancelled “Audit” (Cost for LTE, 1 day).",
      "Chief engineer chose LoRaWAN, and froze the figures.",
    ]
  })
}
