// What the browser keeps between visits.
import storage
import ./portfolio { Portfolio, Work }

live works = storage.slot("portfolio", Portfolio {})

pub live portfolio = @works.value

pub fn offer(work: Work) { @works.change(it => it.offer(work)) }
