// The latest news for a screen reader. Play and the workshop each have an announcer of their own.
pub helper announcer<News: Copy + Equal + Owned>() {
  pub var news: News? = none

  // The count goes up with each piece of news, even one that's the same as the last.
  pub var count = 0

  // This also drops any news that's waiting.
  pub fn say(news: News?) {
    say_soon.stop()
    @news = news
    @count += 1
  }

  // A screen reader only announces a change to something that it has already seen. So this waits
  // for it to take in a page that has just loaded, or that was behind a dialog.
  pub action say_soon(news: News) {
    restart if running

    @news = none
    await sleep(500ms)
    say(news)
  }
}
