// The most coins that a night has earned in this browser, and the best score of a festival won.
import storage

live saved = storage.slot("most-coins", 0)

pub live most_coins = @saved.value

pub fn offer(coins: Int) { @saved.change(it => it = max(it, coins)) }

live saved_score = storage.slot<Int?>("best-festival-score", none)

pub live best_score = @saved_score.value

pub fn offer_score(score: Int) { @saved_score.change(it => it = max(it else score, score)) }
