// The news that a save couldn't be read. It's kept in the save that took that one's place, so it
// shows in every tab and after a reload, until it's dismissed.
import ./save { Replacement, SavedSeason }

table lost_save_text(replacement: Replacement) -> Str {
  :new_season  => "Your saved season couldn't be read, so a new one has begun."
  :open_season => "Your saved season couldn't be read, so this one has taken its place."
}

fn dismiss() {
  _ = save.replace_with(SavedSeason { ..save.value, replacement: none })
}

pub view LostSave() {
  if save.value.replacement is some(replacement) {
    <div class="alert warning lost-save">
      <p role="alert">{lost_save_text(replacement)}</p>
      <button class="small" on.click={dismiss()}>"Dismiss"</button>
    </div>
  }
}
