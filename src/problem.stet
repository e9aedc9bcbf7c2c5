import ./note { Place }

// Why a call was refused. A call that's refused changes nothing.
pub type Problem =
  | bad_path
  | no_such_note
  | taken(Text)
  | unlinkable(Text)
  | stale_edits
  | failed_check(Text)   // A note in which an edit would make a link or spoil one.
  | needs_quotes(Place)  // A link in front matter, whose new name would spoil the YAML.

Problem is Shown {
  fn text(self) -> Text {
    match self {
      :bad_path => "a path has to be UTF-8, with no part that's empty, `.` or `..`"
      :no_such_note => "there's no such note"
      :taken(path) => "{path} is already there"
      :unlinkable(path) => "no link could name {path}"
      :stale_edits => "the text isn't the one that these edits were made for"
      :failed_check(path) => "the new name would change how the links in {path} are read"
      :needs_quotes(link) => "{link.path}:{link.line}: put this link in double quotes, or its new name would break the YAML"
    }
  }
}
