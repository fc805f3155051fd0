// Makes the record of a running process.
import ./display { Display }
import ./launch { Ancestry }
import ./processes
import ./records { Record, Saving }
import ./search_paths
import ./selections
import ./withholding

// `display` has the secrets of the whole ancestry, and `path_names` are the extra search paths.
pub fn record(ancestry: Ancestry, marks: [Text], path_names: [Text], display: Display) -> Record {
  // If the process's own marked values can't be known, any arguments or folder may hold one.
  claim if not display.secrets.marks.is_empty() and ancestry[0].environment is :unreadable(_) {
    every process in result.ancestry {
      process.arguments is :unreadable(_) and process.folder is :unreadable(_)
    }
  }

  time = Moment.from_seconds(Clock.now().seconds())
  saved = withholding.withhold_all(ancestry, display)
  variables = Set.of(search_paths.well_known + path_names).keys()
  searches = variables.flat_map(variable => selections.searches_of(saved[0], variable))
  Record {
    whymine_record: 1,
    boot: processes.read_boot_id(),
    saving: Saving {
      time,
      marks: copy marks,
      path_names: path_names.filter(name => not display.would_mask(name)),
      searches: searches.filter(search => not withholding.would_reveal(search, saved[0], display)),
    },
    ancestry: saved,
  }
}
