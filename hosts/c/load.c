// Runs the built library at a busy server's size and at a hostile one, and prints how long it takes.
#define _POSIX_C_SOURCE 200809L
#include <stdio.h>
#include <stdlib.h>
#include <time.h>
#include "datagram.h"

enum { MS = 1000 };

static void check(bool is_fine, const char *what) {
  if (is_fine) return;
  fprintf(stderr, "load: failed: %s\n", what);
  exit(1);
}

static datagram_Sender new_sender(void) {
  datagram_Settings settings = datagram_default_settings();
  settings.max_burst = INT64_MAX;
  datagram_SenderOrBadSetting made = datagram_Sender_new(&settings, 0);
  check(made.kind == datagram_SenderOrBadSetting_ok, "making a sender");
  return made.ok;
}

static void ack(datagram_Sender *sender, datagram_Moment now, datagram_Range *ranges, size_t count) {
  datagram_RangeSlice slice = {ranges, count};
  check(datagram_Sender_on_ack(sender, now, slice, 0).kind == datagram_NothingOrBadAck_ok, "an ack");
}

// Sends all that may go, and returns the numbers. The range is backward if there were none.
static datagram_Range flush(datagram_Sender *sender, datagram_Moment now) {
  datagram_Range sent = {.first = 0, .last = -1};
  datagram_PacketOrNone next;
  while ((next = datagram_Sender_next_packet(sender, now)).is_some) {
    if (sent.last < 0) sent.first = next.value.number;
    sent.last = next.value.number;
    datagram_drop_Packet(&next.value);
  }

  return sent;
}

// Returns how many messages were settled.
static int64_t drain(datagram_Sender *sender) {
  int64_t settled = 0;
  datagram_EventOrNone next;
  while ((next = datagram_Sender_next_event(sender)).is_some) {
    settled += next.value.kind != datagram_Event_packet_lost;
  }

  return settled;
}

static void report(const char *title, clock_t start, int64_t messages) {
  double seconds = (double)(clock() - start) / CLOCKS_PER_SEC;
  printf("%s: %.2f s, %.0f ns a message\n", title, seconds, seconds * 1e9 / (double)messages);
}

// Each player gets eight messages a tick. An acknowledgment takes four ticks, and 5% never come.
static void many_players(void) {
  enum { PLAYERS = 1000, TICKS = 600, MESSAGES = 8, LAG = 4 };
  static datagram_Sender senders[PLAYERS];
  static datagram_Range sent[PLAYERS][LAG];
  for (int player = 0; player < PLAYERS; player++) senders[player] = new_sender();

  clock_t start = clock();
  int64_t accounted = 0;
  for (int tick = 0; tick < TICKS; tick++) {
    datagram_Moment now = (int64_t)tick * 16 * MS;
    for (int player = 0; player < PLAYERS; player++) {
      datagram_Sender *sender = &senders[player];
      datagram_Range *range = &sent[player][tick % LAG];
      if (tick >= LAG && range->last >= 0 && rand() % 20 != 0) ack(sender, now, range, 1);
      for (int i = 0; i < MESSAGES; i++) {
        datagram_Sender_queue(sender, 0, 30, (datagram_IntOrNone){i > 0, now + 100 * MS});
      }

      datagram_Sender_on_timer(sender, now);
      *range = flush(sender, now);
      accounted += drain(sender);
    }
  }

  report("1,000 players for 600 ticks", start, PLAYERS * TICKS * MESSAGES);
  for (int player = 0; player < PLAYERS; player++) {
    accounted += datagram_Sender_stats(&senders[player]).pending_messages;
    datagram_drop_Sender(&senders[player]);
  }

  check(accounted == PLAYERS * TICKS * MESSAGES, "every message is settled or pending");
}

// The window doubles until 327,680 packets are in flight. The peer then acknowledges every other one,
// newest first, and after that repeats a range of every packet as many times.
static void huge_backlog(void) {
  enum { MESSAGES = 1000000, WIDEST = 327680 };
  static datagram_Range ranges[WIDEST / 2];
  datagram_Sender sender = new_sender();
  clock_t start = clock();
  for (int i = 0; i < MESSAGES; i++) {
    datagram_Sender_queue(&sender, 0, 1184, (datagram_IntOrNone){i % 2, INT64_C(1000000) * MS - i});
  }

  datagram_Moment now = 0;
  datagram_Range sent;
  while (sent = flush(&sender, now), sent.last - sent.first + 1 < WIDEST) {
    ack(&sender, now += 50 * MS, &sent, 1);
  }

  // These would take hours if the statistics searched the packets or the messages.
  for (int i = 0; i < MESSAGES; i++) {
    datagram_MomentOrNone since = datagram_Sender_stats(&sender).unanswered_since;
    check(since.is_some && since.value == now, "only the last window is unanswered");
  }

  for (int i = 0; i < WIDEST / 2; i++) {
    ranges[i] = (datagram_Range){.first = sent.last - 2 * i, .last = sent.last - 2 * i};
  }

  ack(&sender, now += 50 * MS, ranges, WIDEST / 2);
  for (int i = 0; i < WIDEST / 2; i++) ranges[i] = (datagram_Range){.first = 0, .last = sent.last};
  ack(&sender, now, ranges, WIDEST / 2);

  while (datagram_Sender_next_timer(&sender).is_some) {
    sent = flush(&sender, now += 50 * MS);
    if (sent.last >= 0) ack(&sender, now += 50 * MS, &sent, 1);
  }

  check(drain(&sender) == MESSAGES, "every message is settled");
  check(datagram_Sender_stats(&sender).slowdowns == 1, "one burst slows the sender once");
  report("A backlog of a million messages", start, MESSAGES);
  datagram_drop_Sender(&sender);
}

// The keys are spread over the channels, and differ only in their high bits.
static void update(datagram_Sender *sender, int64_t object, int64_t size) {
  datagram_U64OrNone key = {true, (uint64_t)object << 40};
  datagram_IntOrBadMessage queued =
      datagram_Sender_queue_on(sender, object % 8, key, 0, size, (datagram_IntOrNone){.is_some = false});
  check(queued.kind == datagram_IntOrBadMessage_ok, "queuing an update");
}

// A million objects wait, and each is updated twice more, in a scattered order, before they're sent.
static void huge_keyed_backlog(void) {
  enum { OBJECTS = 1000000 };
  datagram_Sender sender = new_sender();
  clock_t start = clock();
  for (int channel = 0; channel < 8; channel++) datagram_Sender_set_weight(&sender, channel, 9 + channel);
  for (int64_t i = 0; i < OBJECTS; i++) update(&sender, i, 40);
  for (int64_t i = 0; i < 2 * OBJECTS; i++) {
    update(&sender, i * 7919 % OBJECTS, 40);
    datagram_ChannelStats stats = datagram_Sender_channel_stats(&sender, i % 8).ok;
    check(stats.waiting_messages == OBJECTS / 8 && stats.waiting_bytes == 40 * OBJECTS / 8, "a channel");
  }

  check(drain(&sender) == 2 * OBJECTS, "each older state is replaced");
  for (datagram_Moment now = 0; datagram_Sender_next_timer(&sender).is_some; now += 50 * MS) {
    datagram_Range sent = flush(&sender, now);
    if (sent.last >= 0) ack(&sender, now + 50 * MS, &sent, 1);
  }

  check(drain(&sender) == OBJECTS, "each newest state is acknowledged");
  report("A million objects, each updated three times", start, 3 * OBJECTS);
  datagram_drop_Sender(&sender);
}

// A million empty messages go in one packet, and all are outdated by ones that expire. The probes
// would take hours if each searched those for something to repeat.
static void probes_past_outdated_messages(void) {
  enum { OBJECTS = 1000000, PROBES = 100000 };
  datagram_Sender sender = new_sender();
  clock_t start = clock();
  for (int64_t i = 0; i < OBJECTS; i++) update(&sender, i, 0);
  datagram_Range sent = flush(&sender, 0);
  for (int64_t i = 0; i < OBJECTS; i++) {
    datagram_U64OrNone key = {true, (uint64_t)i << 40};
    datagram_Sender_queue_on(&sender, i % 8, key, 0, 0, (datagram_IntOrNone){true, 0});
  }

  datagram_Moment now = 0;
  while (sent.last < PROBES) {
    datagram_Sender_on_timer(&sender, now += 2000 * MS);
    sent = flush(&sender, now);
  }

  check(drain(&sender) == OBJECTS, "only the newer messages are settled");
  ack(&sender, now + 50 * MS, &sent, 1);
  check(drain(&sender) == OBJECTS, "the loss replaces each older one");
  report("Probes past a million outdated messages", start, 2 * OBJECTS);
  datagram_drop_Sender(&sender);
}

static bool resize(datagram_Sender *sender, int64_t size) {
  return datagram_Sender_set_max_packet_size(sender, size).kind == datagram_NothingOrBadPacketSize_ok;
}

// A million messages wait while the packet size rises a byte at a time, and then falls in large steps.
// The first packets are of the largest size. They're lost, and resent in hundreds of small ones each.
static void resized_backlog(void) {
  enum { MESSAGES = 1000000, SMALLEST = 16 + 100 };
  datagram_Sender sender = new_sender();
  clock_t start = clock();
  for (int i = 1; i <= MESSAGES; i++) {
    datagram_Sender_queue(&sender, 0, i < MESSAGES ? 20 : 100, (datagram_IntOrNone){.is_some = false});
  }

  // These would take many minutes if each searched the messages.
  for (int64_t size = 1200; size <= 65535; size++) {
    check(resize(&sender, size) && resize(&sender, size), "a size that's no smaller");
  }

  flush(&sender, 0);
  for (int64_t size = SMALLEST + 65000; size >= SMALLEST; size -= 6500) {
    check(resize(&sender, size), "a smaller size");
  }

  check(!resize(&sender, SMALLEST - 1), "the last message holds the size up");
  for (datagram_Moment now = 0; datagram_Sender_next_timer(&sender).is_some; now += 50 * MS) {
    datagram_Sender_on_timer(&sender, now);
    datagram_Range sent = flush(&sender, now);
    if (sent.last >= 0) ack(&sender, now + 50 * MS, &sent, 1);
  }

  check(drain(&sender) == MESSAGES, "every message is settled");
  check(datagram_Sender_stats(&sender).slowdowns == 1, "only the large packets' loss slows the sender");
  report("A million messages, through changes of packet size", start, MESSAGES);
  datagram_drop_Sender(&sender);
}

// The window doubles until 163,840 packets are in flight, and then every message that's left is
// withdrawn, in a scattered order. That would take hours if each call searched them.
static void withdrawn_backlog(void) {
  enum { MESSAGES = 1000000, WIDEST = 163840 };
  datagram_Sender sender = new_sender();
  clock_t start = clock();
  for (int64_t i = 0; i < MESSAGES; i++) update(&sender, i, 1184);

  datagram_Moment now = 0;
  datagram_Range sent;
  while (sent = flush(&sender, now), sent.last - sent.first + 1 < WIDEST) {
    ack(&sender, now += 50 * MS, &sent, 1);
  }

  for (int64_t i = 0; i < MESSAGES; i++) datagram_Sender_withdraw(&sender, i * 7919 % MESSAGES);
  check(drain(&sender) == MESSAGES - WIDEST, "only the messages in flight are left");
  check(resize(&sender, 17), "none holds the size up");

  sent.first = sent.last;
  ack(&sender, now + 50 * MS, &sent, 1);
  datagram_Sender_on_timer(&sender, now + 100 * MS);
  check(drain(&sender) == WIDEST && !datagram_Sender_next_timer(&sender).is_some, "none is resent");
  report("A million messages, withdrawn", start, MESSAGES);
  datagram_drop_Sender(&sender);
}

// A million empty messages go in one packet, which is lost, and then they're all resent. Reading the
// statistics would take hours if it searched them, either while they wait or afterward.
static void resent_backlog(void) {
  enum { MESSAGES = 1000000 };
  datagram_Sender sender = new_sender();
  clock_t start = clock();
  for (int i = 0; i < MESSAGES; i++) {
    datagram_Sender_queue(&sender, 0, 0, (datagram_IntOrNone){.is_some = false});
  }

  flush(&sender, 0);
  update(&sender, 0, 1);
  datagram_Range sent = flush(&sender, 20 * MS);
  ack(&sender, 70 * MS, &sent, 1);
  for (int i = 0; i < MESSAGES; i++) {
    check(!datagram_Sender_stats(&sender).unanswered_since.is_some, "a waiting resend doesn't count");
  }

  sent = flush(&sender, 500 * MS);
  for (int i = 0; i < MESSAGES; i++) {
    datagram_MomentOrNone since = datagram_Sender_stats(&sender).unanswered_since;
    check(since.is_some && since.value == 430 * MS, "a resend counts its time in flight");
  }

  ack(&sender, 550 * MS, &sent, 1);
  check(drain(&sender) == MESSAGES + 1, "every message is settled");
  report("A million messages, lost and resent", start, MESSAGES);
  datagram_drop_Sender(&sender);
}

int main(void) {
  many_players();
  huge_backlog();
  huge_keyed_backlog();
  probes_past_outdated_messages();
  resized_backlog();
  withdrawn_backlog();
  resent_backlog();
}
