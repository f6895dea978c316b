// Files a tune, starts the program again, and types the tune in another key.
import ./driver

fn main() {
  var first = driver.start()
  first.press("FG|AFDF AFDF|A2d2 d2cB|AFDF AFDF|G2E2 E2", until: "Bar 4 has 6 of 8")
  first.press("\x13Soldier's Joy\x13n", until: "Filed as a new tune.")
  first.quit()

  var second = driver.start()
  second.press("Bc|dBGB dBGB|d2\{a}g2 g2fe|dBGB (3ded GB|=c2A2 A2|]", until: "Soldier's Joy, in D")
  second.press("\x13Joy in G\x13v", until: "Filed as a variant of Soldier's Joy.")
  second.quit()
}
