// The reader's plan, and what follows from it.
import ./outlook { Outlook }
import ./plan { sample }

pub live shown = sample

pub live current = Outlook(@shown)
pub live lowest = @current.lowest()
pub live usual = Outlook(sample)
pub live usual_lowest = @usual.lowest()
