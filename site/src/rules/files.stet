// An apprentice's file.
import json { Json }
import ./review { Review }

pub type ApprenticeFile { pub readonly review: Review }
pub ApprenticeFile is Json

pub fn ApprenticeFile.new(take review: Review) -> ApprenticeFile { ApprenticeFile { review } }

pub fn ApprenticeFile.set_review(edit self, take review: Review) { @review = review }
