// The state of the game, and everything that the player can do to it.
import ./rules/menu

pub var job_number = 0
pub live job = menu.jobs[@job_number]

pub fn choose_job(number: Int) { @job_number = number }
