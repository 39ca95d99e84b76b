// The steps of `Watcher.update`. It works from the stored block, whose padding and inactive storage
// may be stale, but its claims are about the blocks that the caller gave.

import ../event { Event, Subscription }
import ../followers { Follower }
import ../key_news
import ../news { Scene }
import ../node { Node }
import ../parts { Part, are_equal }
import ../subscribers { Subscriber }

// The scene has the caller's two blocks, and the events were found from the stored one.
pub proof fn stale_bytes_change_no_event(
  scene: Scene,
  stored: [u8],
  events: [Event],
  subscribers: [Subscriber],
  by_key: [Event],
  followers: Map<Subscription, Follower>,
) {
  spec walked = Scene { ..scene, before: stored }

  require scene.root.is_same(stored, scene.before), walked.pays_all(events, subscribers)
  require every event in events { walked.is_true_event(event, subscribers) }
  require every event in by_key { key_news.is_true_event(walked, event, followers) }
  require every subscriber in subscribers { not followers.has(subscriber.id) }

  claim every event in events {
    scene.is_true_event(event, subscribers) and not followers.has(event.subscription)
  }

  claim every subscriber in subscribers {
    scene.pays(events, subscriber) and scene.tells_of_new_tags(events, subscriber)
  }

  claim if scene.root.is_same(scene.before, scene.after) { events.is_empty() and by_key.is_empty() }

  prove every event in events {
    scene.is_true_event(event, subscribers) and not followers.has(event.subscription)
  } by {
    walked.event_ignores_inactive(scene, event, subscribers)

    // Its subscription is one by index, and none of those is a follower.
    scene.event_has_subscriber(event, subscribers)
  }

  prove every subscriber in subscribers {
    scene.pays(events, subscriber) and scene.tells_of_new_tags(events, subscriber)
  } by {
    walked.payment_ignores_inactive(scene, events, subscriber)
    scene.pays_replacements(events, subscriber)
  }

  if scene.root.is_same(scene.before, scene.after) {
    key_news.same_again(scene.root, stored, scene.before, scene.after)
    if events.first() is some(event) { scene.same_blocks_give_no_event(event, subscribers) }
    if by_key.first() is some(event) {
      key_news.same_blocks_give_no_event(walked, event, followers)
    }
  }
}

// A copy that has the block's bytes as far as any are active can stand in for it.
pub proof fn active_bytes_are_enough(root: Node, block: [u8], stored: [u8], end: Int) {
  spec whole = Part(root, 0)

  require root.is_root(), block.size == stored.size == root.size, whole.counts_fit(block)
  require root.active_end_in(block) <= end, are_equal(stored, block, 0, end)

  claim whole.is_same(stored, block) and whole.counts_fit(stored)

  parts.equal_bytes_are_same(whole, block, stored, end)
  parts.same_is_mutual(whole, block, stored)
  parts.same_counts_fit(whole, block, stored)
}
