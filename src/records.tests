import system
import ./launch { Launch }
import ./samples { sample }

fn record_of(process: Launch) -> Record {
  Record {
    whymine_record: 1,
    boot: "boot",
    ancestry: [process, Launch.unreadable(:lost, :exited)],
    saving: Saving { time: Moment.epoch(), marks: [], path_names: [], searches: [] },
  }
}

test "a record reads back as it was written" (process: Launch, searches: List<Search>) {
  var record = record_of(process)
  record.saving.searches = searches
  expect parse(record.text()) == record
}

fn expect_kept_and_printable(bytes: [u8]) {
  record = record_of(sample(arguments: [system.decode_file_name(bytes)]))
  expect parse(record.text()) == record
  expect record.text().char_list().all(char => char == '\n' or not char.is_unsafe_to_print())
}

test "any bytes are kept, in a text without control codes" (bytes: List<u8>) {
  expect_kept_and_printable(bytes)
}

test "each byte is kept without control codes, as are characters that JSON doesn't escape" {
  expect_kept_and_printable(List.filled_by(256, at => u8(at)))
  expect_kept_and_printable("\\\u{7f}\\\u{9b}\u{202e}\u{2028}\u{10feff}")
}

test "a record that's cut short anywhere, or has more after it, is refused" {
  text = record_of(sample(["A=1"])).text()
  for size in 0..text.size { expect parse(text[..size]) is none }
  expect parse(text + text) is none
}

test "a record of another version is refused" {
  expect parse(record_of(sample()).text().replace(`_record": 1`, `_record": 2`)) is none
}
