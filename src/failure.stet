// Why a command fails, and what it tells its user. The server's text or FILE could hold a card or
// the token, so no message quotes either, except by `Difference.describe`.
import system { FsError }
import ./protocol { Refusal }

// A command keeps trying after these.
pub table Trouble | meaning: Str {
  unreachable     | "the server couldn't be reached"
  dropped         | "the server dropped the connection"
  silent          | "the server didn't answer in time"
  try_later       | "the server is busy, or its disk is full or failing"
  checksum        | "a piece was damaged on its way"
  incomplete      | "the server wouldn't finish the upload, but asked for nothing"
}

// These end a command.
pub type Failure =
  | gave_up(Trouble)
  | refused(Refusal)
  | no_token
  | bad_reply
  | interrupted
  | unreadable(FsError)
  | too_large
  | same_file
  | differs
  | differs_at(description: Text)  // the lines that follow the message
  | cant_save(FsError)
  | temp_file(FsError)

// Gives the reason, and then says what to do next.
pub fn Failure.message(self) -> Text {
  match self {
    :gave_up(trouble) =>
      "gave_up: The last trouble was {trouble.name}: {trouble.meaning}. Check --to and the server, "
        + "and run this again, with a longer --wait if the server is slow."
    :refused(refusal) => "{refusal.name}: {advice(refusal)}"
    :no_token => "no_token: Set the variable TOKEN to your token, on one line."
    :bad_reply =>
      "bad_reply: A reply made no sense. Check that --to is the masking server's address."
    // Only a signal cancels a command, and then whichever file it was using isn't at fault.
    :interrupted | :unreadable(:canceled) | :cant_save(:canceled) | :temp_file(:canceled) =>
      "interrupted: Run this again to carry on."
    :unreadable(why) =>
      "unreadable: FILE can't be read ({why.name}). Name a regular file that you may read."
    :too_large => "too_large: FILE is over 16 GiB. Split it between two lines, and send each part."
    :same_file =>
      "same_file: Saving COPY or COPY.positions would replace FILE. Give --out another name."
    :cant_save(why) =>
      "cant_save: COPY or COPY.positions can't be saved ({why.name}). Check that --out "
        + "is in a folder that you may write and that has room, and run this again."
    :differs | :differs_at(_) =>
      "differs: The server's text isn't FILE's, so don't pass it on. Once nothing is "
        + "writing FILE, delete the upload and send it again, or use another name."
    :temp_file(why) =>
      "temp_file: The list of positions can't be stored ({why.name}). Set TMPDIR to "
        + "a folder that has room, and run this again."
  }
}

table advice(refusal: Refusal) -> Str {
  :denied           => "The server doesn't know this token. Check the variable TOKEN."
  :bad_request      => "The server refused a request. Ask its operator whether it's up to date."
  :other_size       => "An upload with this name has another size. Use another name, or delete it."
  :other_transcript => "An upload with this name has another id. Use another name, or delete it."
  :unknown_upload   => "The upload was deleted meanwhile. Run this again to send it anew."
  :out_of_range     => "The upload was replaced meanwhile. Use another name, or delete it."
  :conflict         => "The upload has other text than FILE. Delete it, and send FILE again."
  :damaged          => "The server's files are damaged. Delete the upload, and send FILE again."
  :utf16            => "UTF-16 can't be masked. Delete any upload of it, and send it in UTF-8."
  :same_file        => "The server would overwrite FILE. Send a copy from another folder."
  :too_many_uploads => "You have as many uploads as you may. Delete one, and run this again."
  :too_scattered or :checksum or :incomplete or :try_later => "Run this again to carry on."
}
