// Which of the page's dialogs are open: the rules, and the finale with its score sheet.
import ./audio

pub var shows_rules = false
pub var shows_finale = false

pub fn open_rules() { @shows_rules = true }
pub fn close_rules() { @shows_rules = false }

pub fn open_finale(has_won: Bool) {
  @shows_finale = true
  audio.play(if has_won { :fanfare } else { :lament })
}

pub fn close_finale() { @shows_finale = false }
