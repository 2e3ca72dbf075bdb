// A rider in a made-up city, whose account the drawn tests take through one run after another.
import random { Rng }
import ../fares { Account, Rules, Tap, Tariff, Upload }
import ./cases { after_run }
import ./helpers { sample_tariff, settled }
import ./made_up { City }
import ./model

pub data Rider { rng: Rng, city: City, tariff: Tariff, account: Account }

// The rider starts with no travel.
pub fn Rider.new(seed: u64) -> Rider {
  Rider.with_rules(seed, (edit _) => {})
}

pub fn Rider.with_rules(seed: u64, adjust: fn(edit Rules)) -> Rider {
  var rng = random.new(seed), city = made_up.city(edit rng)
  adjust(edit city.rules)
  Rider { rng, tariff: sample_tariff(city.rules), city, account: settled([]) }
}

pub fn Rider.draw_taps(edit self) -> List<Tap> { made_up.taps(edit @rng, @city) }

pub fn Rider.draw_uploads(edit self) -> List<Upload> {
  taps = @draw_taps()
  made_up.uploads(edit @rng, taps)
}

pub fn Rider.draw_runs(edit self) -> List<List<Upload>> { made_up.runs(edit @rng, @city) }

// Draws a size of up to `most`, and divides the uploads into batches of that size.
pub fn Rider.batched(edit self, uploads: [Upload], most: Int) -> List<List<Upload>> {
  uploads.chunks(1 + @rng.below(most)).map(batch => copy batch)
}

pub fn Rider.draw_batches(edit self) -> List<List<Upload>> {
  uploads = @draw_uploads()
  @batched(uploads, 20)
}

pub fn Rider.timely(self, uploads: [Upload]) -> List<Upload> {
  uploads.filter(upload => not model.is_overdue(@city, upload))
}

pub fn Rider.appeal(edit self) { made_up.appeals(edit @rng, edit @account.journeys) }

// Returns the account that a run would leave, without keeping it.
pub fn Rider.after(self, uploads: [Upload]) -> Account { after_run(@account, uploads, @tariff) }

pub fn Rider.receive(edit self, uploads: [Upload]) { @account = @after(uploads) }

pub fn Rider.receive_each(edit self, batches: [List<Upload>]) {
  for batch in batches { @receive(batch) }
}
