// The most coins that a night has earned in this browser.
import storage

live saved = storage.slot("most-coins", 0)

pub live most_coins = @saved.value

pub fn offer(coins: Int) { @saved.change(it => it = max(it, coins)) }
