// Warns for as long as a reload would lose what's shown.
import icons { Icon }
import ../saving/failures
import ./cockpit_menu

pub view UnsavedNotice() {
  if failures.standing != :safe {
    <div class="alert danger unsaved" role="alert">
      <p>
        if failures.standing == :overtaken {
          "Your latest changes aren't saved, and can't be, since another tab has saved meanwhile. Save a file and reload."
        } else {
          "Your latest changes aren't saved in this browser. Save a file to keep them. The page tries again at your next change."
        }
      </p>
      <button class="small" on.click={cockpit_menu.save_file()}>
        <Icon name={icons.download}/>"Save file"
      </button>
    </div>
  }
}
