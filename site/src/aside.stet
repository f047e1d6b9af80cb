// Searches that may take seconds. They run in a worker, so that the page keeps responding. If no
// worker can be loaded, as when the network has gone, they hold up the page and still answer.
import worker
import ./rules/corral { Corral }
import ./rules/hints { Hint, hint_for }
import ./rules/progress { Progress }
import ./rules/verdict { Verdict, judge }

pub fn verdict(corral: Corral) -> Verdict {
  await worker.run(() => judge(corral)) else judge(corral)
}

pub fn hint(progress: Progress, par: Int) -> Hint {
  await worker.run(() => hint_for(copy progress, par)) else hint_for(copy progress, par)
}
