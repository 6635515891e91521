// Reads the rule files that a command line names.
import io
import ./amendment { Amendment }
import ./rule_file { Invalid, parse_amendment, parse_period }
import ./timeline { Period, lists_each_once }

pub data InvalidFile { file: Text, invalid: Invalid }

InvalidFile is Shown {
  fn text(self) -> Text { "{@file}: {@invalid}" }
}

// A reader takes a pipe too. Bytes that aren't UTF-8 can only pass inside a comment.
fn read_text(path: Path) -> Text {
  claim if succeeds {
    io.reader(path) returned _
      and last io.Reader.read_all returned contents
      and result == contents.utf8_lossy()
  }

  io.reader(path).read_all().utf8_lossy()
}

spec fn was_read(file: Path, text: Str) -> Bool {
  any read_text(path) returned found { path == file and found == text }
}

// Each file is parsed before the next is opened, so the first one at fault is reported. This is
// inline so that its callers' claims can see the calls of `parse`.
inline fn read_each<T: Owned>(files: [Path], parse: fn(Str) -> T fails Invalid) -> List<T> {
  files.map(file => {
    text = read_text(file)
    parse(text) catch invalid { fail InvalidFile { file: "{file}", invalid } }
  })
}

pub fn read_periods(files: [Path]) -> List<Period> {
  claim if succeeds {
    result.size == files.size and every at, period in result {
      any parse_period(text) returned parsed { was_read(files[at], text) and parsed == period }
    }
  }

  claim if succeeds { lists_each_once(result) }

  read_each(files, parse_period)
}

pub fn read_amendments(files: [Path]) -> List<Amendment> {
  claim if succeeds {
    result.size == files.size and every at, amendment in result {
      any parse_amendment(text) returned parsed {
        was_read(files[at], text) and identical(parsed, amendment)
      }
    }
  }

  read_each(files, parse_amendment)
}
