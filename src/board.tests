// Makes it what an earlier version would have saved.
pub fn forget_other_files(edit download: Download) { download.others = none }
