// Reads a folder of layouts, in which AGENCY.csv is an agency's.
import io
import ./layout_csv
import ./layouts { County, Layout }

const ending = ".csv"

pub fn name_of(agency: Str) -> Text { "{agency}{ending}" }

// Spreadsheets make files such as ~$fire.csv beside one that they have open.
pub fn agency_of(file_name: Str) -> Str? {
  if file_name.starts_with(".") or file_name.starts_with("~") { return none }
  file_name.strip_suffix(ending)
}

// Someone has changed a layout by hand. Guessing at what it held could move a talkgroup that's
// still on that agency's radios.
pub data DamagedLayout { agency: Text, reason: LogLine }

pub DamagedLayout is Shown {
  fn text(self) -> LogLine {
    "the layout of {@agency} is damaged, so mend or remove it: {@reason}"
  }
}

// The layouts, and the text of each agency's file.
pub data Saved { county: County, texts: Map<Text, Text> }

pub fn load(path: Path) -> Saved {
  var found = Map<Text, Layout>(), texts = Map<Text, Text>()
  folder = io.Folder.open_to_read(path)
  for name in folder.list_names() {
    agency = agency_of(name) else continue
    text = folder.read_text(name)
    found[agency] = layout_csv.decode(text) catch damage {
      fail DamagedLayout { agency, reason: "{damage}" }
    }

    texts[agency] = text
  }

  Saved { county: County.of(found), texts }
}
