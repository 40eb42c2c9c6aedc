// Why a call was refused or didn't finish.
pub table Problem | message: Str {
  ejected         | "the disk is out of the drive"
  unformatted     | "the disk isn't formatted"
  not_mounted     | "the disk isn't mounted"
  bad_image       | "the image isn't a whole number of sectors, from 7 of them to 4 GiB"
}

pub Problem is Shown {
  fn text(self) -> Text { @message }
}
