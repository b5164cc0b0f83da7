// Tests each export as C sees it.
#include <stdio.h>
#include <stdlib.h>
#include "datagram.h"

#define EXPECT(condition) \
  do { \
    if (!(condition)) { \
      fprintf(stderr, "%s:%d: failed: %s\n", __FILE__, __LINE__, #condition); \
      exit(1); \
    } \
  } while (0)

enum { MS = 1000 };
#define CLOCK_END (INT64_C(1) << 59)
#define LONGEST (INT64_C(1) << 60)

static datagram_Sender new_sender(void) {
  datagram_Settings settings = datagram_default_settings();
  datagram_SenderOrBadSetting made = datagram_Sender_new(&settings, 0);
  EXPECT(made.kind == datagram_SenderOrBadSetting_ok);
  return made.ok;
}

static datagram_IntOrBadMessage queue(datagram_Sender *sender, uint64_t tag, int64_t size) {
  return datagram_Sender_queue(sender, tag, size, (datagram_IntOrNone){.is_some = false});
}

static datagram_NothingOrBadAck ack(datagram_Sender *sender, datagram_Moment now, int64_t first,
                                    int64_t last) {
  datagram_Range range = {.first = first, .last = last};
  return datagram_Sender_on_ack(sender, now, (datagram_RangeSlice){&range, 1}, 0);
}

// Expects the next packet to have this number, and just the message with this tag.
static void expect_packet(datagram_Sender *sender, datagram_Moment now, int64_t number, uint64_t tag) {
  datagram_PacketOrNone next = datagram_Sender_next_packet(sender, now);
  EXPECT(next.is_some && next.value.number == number);
  EXPECT(next.value.messages.size == 1 && next.value.messages.data[0].tag == tag);
  datagram_drop_Packet(&next.value);
}

static datagram_Event next_event(datagram_Sender *sender, uint8_t kind) {
  datagram_EventOrNone next = datagram_Sender_next_event(sender);
  EXPECT(next.is_some && next.value.kind == kind);
  return next.value;
}

static void test_a_message_is_sent_and_acknowledged(void) {
  datagram_Sender sender = new_sender();
  EXPECT(queue(&sender, UINT64_MAX, 100).kind == datagram_IntOrBadMessage_ok);
  expect_packet(&sender, 0, 0, UINT64_MAX);
  EXPECT(!datagram_Sender_next_packet(&sender, 0).is_some);
  EXPECT(datagram_Sender_stats(&sender).bytes_in_flight == 116);
  datagram_MomentOrNone since = datagram_Sender_stats(&sender).unanswered_since;
  EXPECT(since.is_some && since.value == 0);

  EXPECT(ack(&sender, 40 * MS, 0, 0).kind == datagram_NothingOrBadAck_ok);
  EXPECT(next_event(&sender, datagram_Event_acknowledged).acknowledged.tag == UINT64_MAX);
  EXPECT(!datagram_Sender_next_event(&sender).is_some);
  datagram_Stats stats = datagram_Sender_stats(&sender);
  EXPECT(stats.bytes_in_flight == 0 && stats.round_trip == 40 * MS && !stats.unanswered_since.is_some);
  datagram_drop_Sender(&sender);
}

static void test_only_the_message_that_must_arrive_is_resent(void) {
  datagram_Sender sender = new_sender();
  datagram_Sender_queue(&sender, 7, 1000, (datagram_IntOrNone){true, 42 * MS});
  expect_packet(&sender, 0, 0, 7);
  queue(&sender, 8, 1000);
  expect_packet(&sender, 0, 1, 8);
  queue(&sender, 9, 1000);
  expect_packet(&sender, 0, 2, 9);

  ack(&sender, 40 * MS, 2, 2);
  EXPECT(next_event(&sender, datagram_Event_acknowledged).acknowledged.tag == 9);
  datagram_MomentOrNone timer = datagram_Sender_next_timer(&sender);
  EXPECT(timer.is_some && timer.value == 42 * MS);

  datagram_Sender_on_timer(&sender, 45 * MS);
  EXPECT(next_event(&sender, datagram_Event_expired).expired.tag == 7);
  EXPECT(next_event(&sender, datagram_Event_packet_lost).packet_lost == 0);
  EXPECT(next_event(&sender, datagram_Event_packet_lost).packet_lost == 1);
  expect_packet(&sender, 45 * MS, 3, 8);
  EXPECT(!datagram_Sender_next_packet(&sender, 45 * MS).is_some);

  datagram_MessageList pending = datagram_Sender_pending_messages(&sender);
  EXPECT(pending.size == 1 && pending.data[0].tag == 8);
  datagram_drop_MessageList(&pending);
  datagram_drop_Sender(&sender);
}

static void test_bad_input_is_refused_without_a_crash(void) {
  datagram_Settings zeros = {0};
  datagram_SenderOrBadSetting made = datagram_Sender_new(&zeros, 0);
  EXPECT(made.kind == datagram_SenderOrBadSetting_failed);
  EXPECT(made.failed == datagram_BadSetting_max_packet_size);

  datagram_Sender sender = new_sender();
  datagram_IntOrBadMessage queued = queue(&sender, 0, INT64_MAX);
  EXPECT(queued.kind == datagram_IntOrBadMessage_failed);
  EXPECT(queued.failed == datagram_BadMessage_too_large);

  datagram_NothingOrBadAck acked = ack(&sender, 0, INT64_MIN, INT64_MAX);
  EXPECT(acked.kind == datagram_NothingOrBadAck_failed && acked.failed == datagram_BadAck_never_sent);

  datagram_RangeSlice no_ranges = {NULL, 0};
  EXPECT(datagram_Sender_on_ack(&sender, 0, no_ranges, UINT64_MAX).kind == datagram_NothingOrBadAck_ok);
  datagram_drop_Sender(&sender);
}

static void test_an_expiry_may_be_beyond_either_end_of_the_clock(void) {
  datagram_Sender sender = new_sender();
  datagram_IntOrBadMessage never =
      datagram_Sender_queue(&sender, 0, 10, (datagram_IntOrNone){true, INT64_MAX});
  datagram_IntOrBadMessage long_ago =
      datagram_Sender_queue(&sender, 0, 10, (datagram_IntOrNone){true, INT64_MIN});
  EXPECT(never.kind == datagram_IntOrBadMessage_ok && never.ok == 0);
  EXPECT(long_ago.kind == datagram_IntOrBadMessage_ok && long_ago.ok == 1);

  datagram_PacketOrNone next = datagram_Sender_next_packet(&sender, 0);
  EXPECT(next.is_some && next.value.size == 26);
  EXPECT(next.value.messages.size == 1 && next.value.messages.data[0].id == 0);
  datagram_drop_Packet(&next.value);

  EXPECT(next_event(&sender, datagram_Event_expired).expired.id == 1);
  EXPECT(!datagram_Sender_next_event(&sender).is_some);
  datagram_MomentOrNone timer = datagram_Sender_next_timer(&sender);
  EXPECT(timer.is_some && timer.value == 1024 * MS);
  datagram_drop_Sender(&sender);
}

static void expect_refused(datagram_Settings settings, datagram_BadSetting name) {
  datagram_SenderOrBadSetting made = datagram_Sender_new(&settings, 0);
  EXPECT(made.kind == datagram_SenderOrBadSetting_failed && made.failed == name);
}

static void test_a_huge_duration_is_a_bad_setting(void) {
  datagram_Settings settings = datagram_default_settings();
  settings.initial_round_trip = INT64_MAX;
  expect_refused(settings, datagram_BadSetting_initial_round_trip);

  settings = datagram_default_settings();
  settings.max_ack_delay = INT64_MIN;
  expect_refused(settings, datagram_BadSetting_max_ack_delay);
}

// Numbers of every size: each power of two and its neighbors, with either sign.
enum { NUMBERS = 64 * 6 };

static int64_t number(int i) {
  uint64_t bits = (UINT64_C(1) << i / 6) + (uint64_t)(i % 3) - 1;
  return (int64_t)(i % 2 ? -bits : bits);
}

static void test_any_expiry_is_kept_to(void) {
  const datagram_Moment times[] = {-CLOCK_END, 0, CLOCK_END};
  for (int i = 0; i < NUMBERS; i++) {
    for (int t = 0; t < 3; t++) {
      datagram_Settings settings = datagram_default_settings();
      datagram_Sender sender = datagram_Sender_new(&settings, times[t]).ok;
      datagram_IntOrBadMessage queued =
          datagram_Sender_queue(&sender, 7, 10, (datagram_IntOrNone){true, number(i)});
      EXPECT(queued.kind == datagram_IntOrBadMessage_ok);

      if (number(i) > times[t]) expect_packet(&sender, times[t], 0, 7);
      EXPECT(!datagram_Sender_next_packet(&sender, times[t]).is_some);
      EXPECT(datagram_Sender_stats(&sender).pending_messages == (number(i) > times[t]));

      datagram_Sender_on_timer(&sender, CLOCK_END);
      EXPECT(datagram_Sender_stats(&sender).pending_messages == (number(i) > CLOCK_END));
      datagram_drop_Sender(&sender);
    }
  }
}

// Sends two messages, loses one and probes for it, and then has everything acknowledged.
static void expect_to_work(datagram_Sender *sender) {
  int64_t newest = -1;
  datagram_Moment now = 0;
  for (int turn = 0; turn < 5; turn++) {
    if (turn < 2) EXPECT(queue(sender, 0, 1).kind == datagram_IntOrBadMessage_ok);
    datagram_MomentOrNone timer = datagram_Sender_next_timer(sender);
    EXPECT(timer.is_some);
    datagram_Sender_on_timer(sender, now = timer.value);

    datagram_PacketOrNone next;
    while ((next = datagram_Sender_next_packet(sender, now)).is_some) {
      newest = next.value.number;
      datagram_drop_Packet(&next.value);
    }

    if (turn == 1) EXPECT(ack(sender, now, newest, newest).kind == datagram_NothingOrBadAck_ok);
  }

  EXPECT(ack(sender, now, 0, newest).kind == datagram_NothingOrBadAck_ok);
  EXPECT(!datagram_Sender_next_timer(sender).is_some);
}

static void test_any_setting_is_refused_or_works(void) {
  // What each may be while the others have their defaults.
#define SETTING(name, least, most) \
  {offsetof(datagram_Settings, name), datagram_BadSetting_##name, least, most}
  static const struct {
    size_t offset;
    datagram_BadSetting name;
    int64_t least, most;
  } all[] = {
      SETTING(max_packet_size, 17, 65535),
      SETTING(header_size, 1, 1199),
      SETTING(initial_round_trip, 1, LONGEST),
      SETTING(max_ack_delay, 0, LONGEST),
      SETTING(max_burst, 1, INT64_MAX),
      SETTING(max_probe_wait, 1, LONGEST),
  };
  enum { SETTINGS = sizeof all / sizeof all[0] };
  _Static_assert(SETTINGS * sizeof(int64_t) == sizeof(datagram_Settings), "each setting is listed");

  for (int s = 0; s < SETTINGS; s++) {
    for (int i = 0; i < NUMBERS; i++) {
      datagram_Settings settings = datagram_default_settings();
      *(int64_t *)((char *)&settings + all[s].offset) = number(i);
      if (all[s].least <= number(i) && number(i) <= all[s].most) {
        datagram_SenderOrBadSetting made = datagram_Sender_new(&settings, 0);
        EXPECT(made.kind == datagram_SenderOrBadSetting_ok);
        expect_to_work(&made.ok);
        datagram_drop_Sender(&made.ok);
      } else {
        // If a packet has no room for a message, it's the header that's blamed.
        bool is_all_header = 1 <= settings.max_packet_size && settings.max_packet_size <= 16;
        expect_refused(settings, is_all_header ? datagram_BadSetting_header_size : all[s].name);
      }
    }
  }
}

static datagram_IntOrBadMessage update(datagram_Sender *sender, int64_t channel, uint64_t key,
                                       uint64_t tag) {
  return datagram_Sender_queue_on(sender, channel, (datagram_U64OrNone){true, key}, tag, 10,
                                  (datagram_IntOrNone){.is_some = false});
}

static void test_any_channel_or_weight_is_refused_or_works(void) {
  for (int i = 0; i < NUMBERS; i++) {
    datagram_Sender sender = new_sender();
    int64_t n = number(i);
    datagram_IntOrBadMessage queued = update(&sender, n, 0, 7);
    datagram_NothingOrBadChannel set = datagram_Sender_set_weight(&sender, n, 5);
    datagram_ChannelStatsOrBadChannel read = datagram_Sender_channel_stats(&sender, n);
    if (0 <= n && n <= 7) {
      EXPECT(queued.kind == datagram_IntOrBadMessage_ok && set.kind == datagram_NothingOrBadChannel_ok);
      EXPECT(read.kind == datagram_ChannelStatsOrBadChannel_ok && read.ok.weight == 5);
      EXPECT(read.ok.waiting_messages == 1 && read.ok.waiting_bytes == 10);
      expect_packet(&sender, 0, 0, 7);
    } else {
      EXPECT(queued.kind == datagram_IntOrBadMessage_failed);
      EXPECT(queued.failed == datagram_BadMessage_no_such_channel);
      EXPECT(set.kind == datagram_NothingOrBadChannel_failed);
      EXPECT(set.failed == datagram_BadChannel_no_such_channel);
      EXPECT(read.kind == datagram_ChannelStatsOrBadChannel_failed);
      EXPECT(read.failed == datagram_BadChannel_no_such_channel);
      EXPECT(!datagram_Sender_next_packet(&sender, 0).is_some);
    }

    datagram_drop_Sender(&sender);

    sender = new_sender();
    bool is_weight = 1 <= n && n <= 16;
    set = datagram_Sender_set_weight(&sender, 3, n);
    EXPECT((set.kind == datagram_NothingOrBadChannel_ok) == is_weight);
    EXPECT(is_weight || set.failed == datagram_BadChannel_bad_weight);
    EXPECT(datagram_Sender_channel_stats(&sender, 3).ok.weight == (is_weight ? n : 1));
    datagram_drop_Sender(&sender);
  }
}

static void test_every_bit_of_a_key_counts(void) {
  for (int i = 0; i < NUMBERS; i++) {
    datagram_Sender sender = new_sender();
    uint64_t key = (uint64_t)number(i);
    update(&sender, 7, key, 100);
    for (int bit = 0; bit < 64; bit++) update(&sender, 7, key ^ UINT64_C(1) << bit, 0);
    EXPECT(!datagram_Sender_next_event(&sender).is_some);

    update(&sender, 7, key, 101);
    EXPECT(next_event(&sender, datagram_Event_replaced).replaced.tag == 100);
    EXPECT(!datagram_Sender_next_event(&sender).is_some);
    datagram_drop_Sender(&sender);
  }
}

static void test_any_packet_size_is_refused_or_works(void) {
  for (int i = 0; i < NUMBERS; i++) {
    datagram_Sender sender = new_sender();
    int64_t n = number(i);
    bool is_size = 17 <= n && n <= 65535;
    datagram_NothingOrBadPacketSize set = datagram_Sender_set_max_packet_size(&sender, n);
    EXPECT((set.kind == datagram_NothingOrBadPacketSize_ok) == is_size);
    EXPECT(n >= 17 || set.failed == datagram_BadPacketSize_too_small);
    EXPECT(n <= 65535 || set.failed == datagram_BadPacketSize_too_large);
    EXPECT(datagram_Sender_stats(&sender).max_packet_size == (is_size ? n : 1200));
    expect_to_work(&sender);
    datagram_drop_Sender(&sender);
  }
}

static void test_a_packet_size_needs_room_for_each_message(void) {
  datagram_Sender sender = new_sender();
  queue(&sender, 7, 1000);
  datagram_NothingOrBadPacketSize set = datagram_Sender_set_max_packet_size(&sender, 600);
  EXPECT(set.kind == datagram_NothingOrBadPacketSize_failed);
  EXPECT(set.failed == datagram_BadPacketSize_message_would_not_fit);
  EXPECT(datagram_Sender_stats(&sender).max_packet_size == 1200);

  expect_packet(&sender, 0, 0, 7);
  ack(&sender, 40 * MS, 0, 0);
  EXPECT(datagram_Sender_set_max_packet_size(&sender, 600).kind == datagram_NothingOrBadPacketSize_ok);
  datagram_drop_Sender(&sender);
}

// Message 0 is in flight, and message 1 is waiting.
static void test_any_id_is_refused_or_withdrawn(void) {
  for (int i = 0; i < NUMBERS; i++) {
    datagram_Sender sender = new_sender();
    int64_t id = number(i);
    queue(&sender, 7, 10);
    expect_packet(&sender, 0, 0, 7);
    queue(&sender, 8, 10);

    datagram_NothingOrBadId withdrawn = datagram_Sender_withdraw(&sender, id);
    EXPECT((withdrawn.kind == datagram_NothingOrBadId_ok) == (id == 0 || id == 1));
    EXPECT(id == 0 || id == 1 || withdrawn.failed == datagram_BadId_not_pending);
    if (id == 1) {
      EXPECT(next_event(&sender, datagram_Event_replaced).replaced.tag == 8);
    } else {
      expect_packet(&sender, 0, 1, 8);
    }

    EXPECT(!datagram_Sender_next_packet(&sender, 0).is_some);
    EXPECT(!datagram_Sender_next_event(&sender).is_some);
    datagram_drop_Sender(&sender);
  }
}

int main(void) {
  test_a_message_is_sent_and_acknowledged();
  test_only_the_message_that_must_arrive_is_resent();
  test_bad_input_is_refused_without_a_crash();
  test_an_expiry_may_be_beyond_either_end_of_the_clock();
  test_a_huge_duration_is_a_bad_setting();
  test_any_expiry_is_kept_to();
  test_any_setting_is_refused_or_works();
  test_any_channel_or_weight_is_refused_or_works();
  test_every_bit_of_a_key_counts();
  test_any_packet_size_is_refused_or_works();
  test_a_packet_size_needs_room_for_each_message();
  test_any_id_is_refused_or_withdrawn();
  puts("The C tests passed.");
}
