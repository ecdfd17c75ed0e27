// The names at the top of OUT that are a run's own. Whatever it saves or removes has one of them,
// or is below one. So a result that's added here is also refused as the drains file.

pub table ResultFile | file_name: Str {
  report             | "report.txt"
  ponds              | "ponds.csv"
  uncertain          | "uncertain.csv"
  drain_report       | "drain_report.csv"
}

pub type Subfolder = depths | work

// Either may be a link, even one that leaves OUT and comes back, such as ../out/cache. A path only
// follows such a link if its name is written out in the code, so this can't use `@name`.
pub fn Subfolder.path_in(self, out: Path) -> Path {
  match self {
    :depths => "{out}/depths"
    :work => "{out}/work"
  }
}

pub fn is_own(name: Str) -> Bool {
  ResultFile.all.any(result => result.file_name == name) or Subfolder.from_name(name) is not none
}
