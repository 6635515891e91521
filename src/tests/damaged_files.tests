// Files that are edited or added inside a publication.
import server/scenarios { move_clock, run_command, write_file }
import ../main { relief, three_intact, with_store, with_three_publications }
import ./helpers { contents_of, failure, output }

test "verify lists the publications" with scenarios {
  with_three_publications(() => { expect output("verify store") == three_intact })
}

test "an edited publication gives no answer, and the others still do" with scenarios {
  with_three_publications(() => {
    name = "2024-07-01_9999-12-31.rules"
    write_file("store/2024-09-01/{name}", "rate basic 0%\n")
    expect run_command(each("verify store", "show store 2025-01-01 --known 2024-09-01"))
      == failure(3, "the publication of 2024-09-01 is damaged: {name} isn't as it was published")
    expect output("periods store --known 2024-08-31").starts_with("# published 2024-03-01")
    expect output("periods store").starts_with("# published 2025-03-01")
  })
}

test "a period file that's added to a publication is damage, and other files aren't"
    with scenarios {
  with_store(() => {
    known_then = output("periods store")
    write_file("store/2024-03-01/notes.txt", "mine")
    write_file("store/2024-03-02.bak/notes.rules", "mine")
    expect output("periods store") == known_then
    write_file("store/2024-03-01/extra.rules", relief)
    expect run_command(each("verify store", "periods store", "amend store rise")) == failure(
      3,
      "the publication of 2024-03-01 is damaged: extra.rules isn't as it was published",
    )
  })
}

test "a question gets no answer if its manifest or the next one is damaged" with scenarios {
  with_three_publications(() => {
    write_file("store/2024-09-01/manifest.json", "\{")
    refused = run_command("periods store --known {each("2024-08-31", "2024-09-01")}")
    expect refused.exit_code == 3 and refused.stdout == ""
    expect refused.stderr.starts_with(
      "taxrules: the publication of 2024-09-01 is damaged: manifest.json: "
    )
    expect output("periods store").starts_with("# published 2025-03-01")
  })
}

test "a changed first day in a manifest is damage, and doesn't reopen backdating" with scenarios {
  with_store(() => {
    move_clock(48h)
    path = "store/2024-03-01/manifest.json"
    manifest = contents_of(path)
    write_file(path, manifest.replace("2026-06-01", "2026-06-03"))
    expect run_command(each("amend store relief --date 2025-01-01", "verify store")) == failure(
      3,
      "the publication of 2024-03-01 is damaged: manifest.json isn't as it was published",
    )
  })
}
