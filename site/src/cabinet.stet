// Every apprentice's file, each saved under a key of its own, so that saving one can't touch
// another.
import json { Json }
import router
import storage
import unicode
import ./rules/files { ApprenticeFile }
import ./sample/sample { sample_review }

// The first file leaves its folder empty when it's removed, or the sample would come back.
data Folder { file: ApprenticeFile? }
Folder is Json

pub const first_key = "first"

live folders = storage.records<Folder>("apprentices")

// An earlier version kept its one review here. That's the first file, until it's changed or
// removed.
live only_review = storage.slot("review", sample_review(), area: :unsent)

// A first folder that couldn't be read may still be there, and mustn't be saved over.
live lacks_first_folder = not @folders.is_loading
  and not @folders.is_unavailable
  and not @folders.all.has(first_key)
  and not @folders.unreadable.has(first_key)

pub live is_loading = @folders.is_loading
pub live is_unavailable = @folders.is_unavailable
pub live has_save_failed = @folders.has_failed
pub live unreadable_count = @folders.unreadable.size
pub live is_old_review_unreadable = @lacks_first_folder and @only_review.is_unreadable

// Each apprentice's name, by her key.
pub live names: Map<Text, Text> = names_by_key()

task guard_unsaved_work {
  run while @folders.has_failed

  await router.ask_before_leaving("Leave, although this review couldn't be saved?")
}

fn names_by_key() -> Map<Text, Text> {
  var found = Map<Text, Text>()
  if @lacks_first_folder { found[first_key] = @only_review.value.records.apprentice }
  for key, folder in @folders.all {
    if folder.file is some(file) { found[key] = file.review.records.apprentice }
  }

  found
}

pub fn file_at(key: Str) -> ApprenticeFile? {
  if key == first_key and @lacks_first_folder { return ApprenticeFile(@only_review.value) }
  (try @folders.all.get(key)).file
}

// Whether anyone has this name, apart from the apprentice whose key is given.
pub fn is_name_taken(name: Str, except: Text?) -> Bool {
  @names.any((key, other) => key != except and unicode.name_key(other) == unicode.name_key(name))
}

// Returns false, and saves nothing, if that would give her another apprentice's name.
pub fn save(key: Str, take file: ApprenticeFile) -> Bool {
  name = file.review.records.apprentice
  if name != @names.get(key) and is_name_taken(name, key) { return false }
  @folders.set(key, Folder { file })
  true
}

pub fn remove(key: Str) {
  if key != first_key { return @folders.remove(key) }
  @folders.set(key, Folder { file: none })
  if @only_review.found is not none { _ = Storage.set(:unsent, "review", none) }
}
