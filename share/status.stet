// Where the newsroom's story on an incident stands.
pub table Status | label: Str {
  new            | "Not picked up yet"
  looking        | "Looking into it"
  published      | "Published"
  set_aside      | "Set aside"
}
