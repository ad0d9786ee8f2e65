# Notes

## Open questions
- **How can there be time to reach something that's already been seen?** The broadcast runs behind
  the play. A glimpse shows the real match three calls ahead of the story, and the listeners learn
  of it when the story reaches that minute.
- **May the fog show something that the story can no longer reach?** No. That would be an objection
  that nobody could avoid, so the fog shows another part of the same real moment, or stays down.
- **What follows an objection?** The match goes on. The claim that it names is taken back, along
  with all that was claimed after it.

## Rules that must always hold
1. Listeners never object while some legal match fits my claims and the glimpses.
2. When none fits they do object, and they name the first claim that made my story impossible.
3. The real match is settled before kickoff, and nothing I say changes it.
4. Every glimpse is true of the real match, and my story can still reach it when it's shown.
5. The replay is a legal match that fits every glimpse and every claim that I didn't take back.
6. I always have something to say, so the final whistle always comes.
