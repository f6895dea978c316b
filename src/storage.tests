import file_details
import system { FakeDisk }
import tasks
import ./session_tunes { joy_in_d, joy_in_g }
import ./tune { Tune }

with Fs, Disk, FileInfo, FileControl = FakeDisk.new()

fn titles() -> List<Text> { load("tunes.json").entries.map(entry => entry.tune.title) }

test "a tune reads back just as it was filed" (typed: Tune) {
  expect open("tunes.json") == Notebook {}
  (saved, entry) = save("tunes.json", :add(typed), Notebook {})
  expect load("tunes.json") == saved and saved.entries == [entry] and entry.tune == typed
}

test "a file whose ids are missing or repeated opens, and each tune keeps the one it's given" (
  ids: [u8?; 6],
) {
  written = ids.map(id => {
    field = if id is some(number) { `"id":` + "{number % 4}," } else { "" }
    "\{{field}" + `"family":1,"tune":{"title":"Joy"}}`
  })

  Fs.files["tunes.json"] = concat([`{"entries":[`, written.join(","), "]}"])
  seen = open("tunes.json").entries
  expect seen.all(entry => entry.family == 1 and entry.tune == Tune { title: "Joy" })
  expect Set.of(seen.map(entry => entry.id)).size == 6

  _ = save("tunes.json", :remove(seen[2]), Notebook {})
  _ = save_all("tunes.json", [Item { tune: joy_in_d, has_key: true }])
  after = load("tunes.json").entries
  expect after[..5] == seen[..2] + seen[3..] and seen.all(entry => entry.id != after[5].id)
}

test "a file that isn't a notebook, or is from a later version, is left alone" {
  contents = each("", "shopping list", `{"entries":[],"sets":[]}`)
  Fs.files["tunes.json"] = copy contents.bytes
  expect load("tunes.json") fails Failure { .. }
  expect save("tunes.json", :add(Tune {}), Notebook {}) fails Failure { .. }
  expect Fs.files["tunes.json"] == contents
}

test "windows that file at the same time keep every tune that they say is filed" {
  _ = save("tunes.json", :add(Tune { title: "first" }), Notebook {})
  simulate(() => {
    filed = tasks.map(["a", "b", "c"], title => {
      _ = save("tunes.json", :add(Tune { title }), Notebook {}) catch _ { return "first" }
      Text(title)
    })

    kept = titles() catch _ { return }
    expect filed.all(title => kept.has(title)) and kept[0] == "first"
  })
}

test "an import keeps the tunes that windows file meanwhile, and they keep all or none of its own" {
  _ = save("tunes.json", :add(Tune { title: "first" }), Notebook {})
  items = book_reader.read("X:1\nT:one\nK:D\nX:2\nT:two\nK:D")
  simulate(() => {
    filed = tasks.map(["a", "one", "b"], title => {
      if title == "one" {
        _ = save_all("tunes.json", items) catch _ { return "first" }
      } else {
        _ = save("tunes.json", :add(Tune { title }), Notebook {}) catch _ { return "first" }
      }

      Text(title)
    })

    kept = titles() catch _ { return }
    expect filed.all(title => kept.has(title)) and kept[0] == "first"
    expect kept.has("one") == kept.has("two")
  })
}

test "an import's setting joins a tune that's filed meanwhile, if that one gets there first" {
  items = [Item { tune: joy_in_g, has_key: true }]
  simulate(() => {
    _ = tasks.map([true, false], is_import => {
      if is_import {
        _ = save_all("tunes.json", items) catch _ { return }
      } else {
        _ = save("tunes.json", :add(joy_in_d), Notebook {}) catch _ { return }
      }
    })

    kept = load("tunes.json") catch _ { return }
    [first, second] = kept.entries else return
    expect (first.family == second.family) == (first.tune == joy_in_d)
  })
}

test "opening makes an empty notebook, and never replaces one" {
  expect open("tunes.json") == Notebook {} and Fs.files.has("tunes.json")
  expect open("tunes.json") == Notebook {}
  _ = save("tunes.json", :add(Tune { title: "first" }), Notebook {})
  expect open("tunes.json").entries.size == 1 and titles() == ["first"]
}

test "a link to a folder that's gone isn't taken for an empty notebook" {
  file_details.make_symlink("unplugged/tunes.json", "tunes.json")
  expect open("tunes.json") fails Failure { .. }
}

test "a notebook that can't be read isn't taken for an empty one" {
  _ = save("tunes.json", :add(Tune { title: "first" }), Notebook {})
  Fs.denied = ["tunes.json"]
  expect load("tunes.json") fails Failure { .. }
  expect save("tunes.json", :add(Tune { title: "second" }), Notebook {}) fails Failure { .. }
  Fs.denied = []
  expect titles() == ["first"]
}

test "a power cut at any point in filing loses no tune, even one that has just been filed" {
  _ = save("tunes.json", :add(Tune { title: "first" }), Notebook {})
  most_changes = 16  // That many let a save finish.
  cut_after = each(0..=most_changes)
  Fs.power_loss_after = cut_after
  var is_filed = true
  _ = save("tunes.json", :add(Tune { title: "second" }), Notebook {}) catch _ { is_filed = false }
  Disk.restart(each(0..4))
  expect is_filed or cut_after < most_changes
  expect titles() == ["first", "second"] or (not is_filed and titles() == ["first"])
}
