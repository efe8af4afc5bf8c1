// The ways in which an archive can be unreadable.

pub table Damage  | message: LogLine {
  not_an_archive  | "this isn't an archive of fragments"
  unknown_version | "the archive is in a format that this version can't read"
  cut_short       | "the archive is incomplete"
  bad_checksum    | "the archive is damaged: a checksum doesn't match"
  malformed       | "the archive is damaged: its contents don't follow the format"
  trailing_bytes  | "there's more data after the end of the archive"
  wrong_fragments | "the archive is damaged: these aren't the fragments that were packed"
}
