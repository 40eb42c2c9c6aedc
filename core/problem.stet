// Why a call was refused or didn't finish.
pub table Problem | message: Str {
  ejected         | "the disk is out of the drive"
  unformatted     | "the disk isn't formatted"
  not_mounted     | "the disk isn't mounted"
  bad_name        | "a letter's name has to be from 1 to 46 bytes long"
  not_found       | "there's no letter of that name"
  disk_full       | "the free clusters can't hold the letter"
  directory_full  | "the directory has no room for another letter"
  damaged         | "the letter is damaged"
  bad_image       | "the image isn't a whole number of sectors, from 7 of them to 4 GiB"
  name_taken      | "another letter has that name"
  bad_label       | "the disk isn't blank, but neither of its labels is right"
}

pub Problem is Shown {
  fn text(self) -> Text { @message }
}
