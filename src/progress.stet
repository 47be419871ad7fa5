// What's saved of one pupil's work in one class.
import ../share/journey { Journey }

pub data Progress { journey: Journey = Journey {} }
