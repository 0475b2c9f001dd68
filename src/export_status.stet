// What has become of a run's exports. A key asks for one, and main then writes the files.

pub type ExportStatus {
  // Whether an export is waiting to be written.
  pub readonly is_wanted: Bool = false,
  // Why an export failed, until one is written. A refusal doesn't end it, since the files are still
  // as the failure left them.
  pub readonly failure: Text? = none,
  // Why the last export was refused, if it was.
  refusal: Text? = none,
}

pub fn ExportStatus.new() -> ExportStatus { ExportStatus {} }

pub fn ExportStatus.request(edit self) { (@is_wanted, @refusal) = (true, none) }

pub fn ExportStatus.refuse(edit self, take reason: Text) { @refusal = reason }

// `failure` is none if all of the files were written.
pub fn ExportStatus.finish(edit self, take failure: Text?) {
  (@is_wanted, @failure) = (false, failure)
}

// Returns none if the last export was written, or if there hasn't been one.
pub fn ExportStatus.complaint(self) -> Text? {
  if @refusal is some(reason) { return "the export was refused: {reason}" }
  "the export failed: {try @failure}"
}
