// A small game server that sends positions, chat and a map to one player over UDP, on the loopback
// address. The player is in this process too, and drops every seventh packet.
#define _POSIX_C_SOURCE 200809L
#include <arpa/inet.h>
#include <poll.h>
#include <stdio.h>
#include <stdlib.h>
#include <string.h>
#include <sys/socket.h>
#include <time.h>
#include <unistd.h>
#include "datagram.h"

enum { MS = 1000, TICK = 16 * MS, TICKS = 60, PATIENCE = 30000 * MS };
enum { OBJECTS = 4, POSITION_LIFETIME = 4 * TICK, TICKS_PER_CHAT = 5, MAP_PIECES = 1000 };
enum { CHATS = TICKS / TICKS_PER_CHAT, MESSAGES = TICKS * OBJECTS + CHATS + MAP_PIECES };

// Each kind of message has its own channel, so that the map doesn't hold the others back.
typedef enum { CHAT, POSITION, MAP } Channel;

// The wire format is the server's own. A packet is its number followed by these, and an
// acknowledgment is an array of datagram_Range. A real one would fix the byte order.
typedef struct {
  int64_t id;
  uint8_t channel;
  char text[55];
} Frame;

enum { MAX_FRAMES = 18, MAX_RANGES = 8 };

typedef struct {
  int64_t number;
  Frame frames[MAX_FRAMES];
} WirePacket;

static void check(bool is_fine, const char *what) {
  if (is_fine) return;
  fprintf(stderr, "demo: failed: %s\n", what);
  exit(1);
}

static datagram_Moment now(void) {
  struct timespec time;
  clock_gettime(CLOCK_MONOTONIC, &time);
  return (int64_t)time.tv_sec * 1000000 + time.tv_nsec / 1000;
}

// ---- The server ----

typedef struct {
  int socket;
  datagram_Sender sender;
  int acknowledged, expired, replaced, lost;
} Server;

// The frame's address is its tag, so it has to live until the sender reports an event for it.
// `number` is that of the chat line, the object or the piece of the map.
static void queue_frame(Server *server, Channel channel, int number, int tick) {
  static const char *names[] = {[CHAT] = "chat", [POSITION] = "position", [MAP] = "map piece"};
  Frame *frame = calloc(1, sizeof *frame);
  check(frame != NULL, "allocating a frame");
  frame->channel = channel;
  snprintf(frame->text, sizeof frame->text, "%s %d from tick %d", names[channel], number, tick);

  // A position's key is its object, so that a newer one replaces it.
  datagram_U64OrNone key = {.is_some = channel == POSITION, .value = (uint64_t)number};
  datagram_IntOrNone expires_at = {.is_some = channel == POSITION, .value = now() + POSITION_LIFETIME};
  datagram_IntOrBadMessage id = datagram_Sender_queue_on(&server->sender, channel, key, (uintptr_t)frame,
                                                         sizeof *frame, expires_at);
  check(id.kind == datagram_IntOrBadMessage_ok, "queueing a message");
  frame->id = id.ok;
}

static void read_ack(Server *server) {
  datagram_Range ranges[MAX_RANGES];
  ssize_t size = recv(server->socket, ranges, sizeof ranges, 0);
  check(size >= 0, "receiving an acknowledgment");

  // A real server would drop a peer whose acknowledgment is refused.
  datagram_RangeSlice slice = {ranges, (size_t)size / sizeof ranges[0]};
  datagram_NothingOrBadAck result = datagram_Sender_on_ack(&server->sender, now(), slice, 0);
  check(result.kind == datagram_NothingOrBadAck_ok, "the player acknowledges only what was sent");
}

static void send_packets(Server *server) {
  datagram_PacketOrNone next;
  while ((next = datagram_Sender_next_packet(&server->sender, now())).is_some) {
    WirePacket wire = {.number = next.value.number};
    for (size_t i = 0; i < next.value.messages.size; i++) {
      wire.frames[i] = *(Frame *)(uintptr_t)next.value.messages.data[i].tag;
    }

    // A send that fails is one more lost packet, which the sender will find and repair.
    if (send(server->socket, &wire, (size_t)next.value.size, 0) < 0) perror("send");
    datagram_drop_Packet(&next.value);
  }
}

static void handle_events(Server *server) {
  datagram_EventOrNone next;
  while ((next = datagram_Sender_next_event(&server->sender)).is_some) {
    switch (next.value.kind) {
      case datagram_Event_acknowledged:
        free((Frame *)(uintptr_t)next.value.acknowledged.tag);
        server->acknowledged++;
        break;
      case datagram_Event_expired:
        free((Frame *)(uintptr_t)next.value.expired.tag);
        server->expired++;
        break;
      case datagram_Event_replaced:
        free((Frame *)(uintptr_t)next.value.replaced.tag);
        server->replaced++;
        break;
      case datagram_Event_packet_lost:
        server->lost++;
        break;
    }
  }
}

// The sender never gives up, so the server drops a player who leaves anything unanswered for too long.
static bool is_stuck(const Server *server) {
  datagram_MomentOrNone since = datagram_Sender_stats(&server->sender).unanswered_since;
  return since.is_some && now() - since.value > PATIENCE;
}

// Each frame that's left is named either by an unread event or as a pending message.
static void drop_player(Server *server) {
  handle_events(server);
  datagram_MessageList pending = datagram_Sender_pending_messages(&server->sender);
  for (size_t i = 0; i < pending.size; i++) free((Frame *)(uintptr_t)pending.data[i].tag);
  datagram_drop_MessageList(&pending);
  datagram_drop_Sender(&server->sender);
}

// ---- The player ----

typedef struct {
  int socket, packets, chats, map_pieces;
  bool has_message[MESSAGES];
  // The latest runs of packets that arrived, newest first.
  datagram_Range ranges[MAX_RANGES];
  size_t range_count;
} Player;

static void read_packet(Player *player) {
  WirePacket wire;
  ssize_t size = recv(player->socket, &wire, sizeof wire, 0);
  check(size >= (ssize_t)sizeof wire.number, "receiving a packet");
  if (++player->packets % 7 == 0) return;

  // A message can arrive twice, if its first packet was only late. An object's positions can arrive
  // out of order too, so a real player would keep the one with the highest id.
  for (size_t i = 0; i < ((size_t)size - sizeof wire.number) / sizeof(Frame); i++) {
    Frame *frame = &wire.frames[i];
    check(0 <= frame->id && frame->id < MESSAGES, "a message has a known id");
    if (player->has_message[frame->id]) continue;
    player->has_message[frame->id] = true;
    if (frame->channel == MAP) player->map_pieces++;
    if (frame->channel != CHAT) continue;
    player->chats++;
    printf("Packet %2lld: %.*s\n", (long long)wire.number, (int)sizeof frame->text, frame->text);
  }

  if (player->range_count > 0 && player->ranges[0].last + 1 == wire.number) {
    player->ranges[0].last = wire.number;
  } else {
    memmove(&player->ranges[1], &player->ranges[0], (MAX_RANGES - 1) * sizeof(datagram_Range));
    player->ranges[0] = (datagram_Range){.first = wire.number, .last = wire.number};
    if (player->range_count < MAX_RANGES) player->range_count++;
  }

  size_t ack_size = player->range_count * sizeof(datagram_Range);
  if (send(player->socket, player->ranges, ack_size, 0) < 0) perror("send");
}

// ---- The event loop ----

static void open_sockets(int sockets[2]) {
  struct sockaddr_in addresses[2];
  socklen_t size = sizeof addresses[0];
  for (int i = 0; i < 2; i++) {
    addresses[i] = (struct sockaddr_in){.sin_family = AF_INET, .sin_addr = {htonl(INADDR_LOOPBACK)}};
    sockets[i] = socket(AF_INET, SOCK_DGRAM, 0);
    check(bind(sockets[i], (struct sockaddr *)&addresses[i], size) == 0, "binding a socket");
    check(getsockname(sockets[i], (struct sockaddr *)&addresses[i], &size) == 0, "naming a socket");
  }

  for (int i = 0; i < 2; i++) {
    check(connect(sockets[i], (struct sockaddr *)&addresses[1 - i], size) == 0, "connecting");
  }
}

int main(void) {
  int sockets[2];
  open_sockets(sockets);

  datagram_Settings settings = datagram_default_settings();
  settings.header_size = offsetof(WirePacket, frames);
  settings.max_packet_size = sizeof(WirePacket);
  datagram_SenderOrBadSetting made = datagram_Sender_new(&settings, now());
  check(made.kind == datagram_SenderOrBadSetting_ok, "making a sender");

  Server server = {.socket = sockets[0], .sender = made.ok};
  datagram_NothingOrBadChannel weighted = datagram_Sender_set_weight(&server.sender, POSITION, 4);
  check(weighted.kind == datagram_NothingOrBadChannel_ok, "setting a weight");
  for (int piece = 0; piece < MAP_PIECES; piece++) queue_frame(&server, MAP, piece, 0);

  Player player = {.socket = sockets[1]};
  datagram_Moment next_tick = now();
  for (int tick = 0;;) {
    if (tick < TICKS && now() >= next_tick) {
      for (int object = 0; object < OBJECTS; object++) queue_frame(&server, POSITION, object, tick);
      if (tick % TICKS_PER_CHAT == 0) queue_frame(&server, CHAT, tick / TICKS_PER_CHAT, tick);
      tick++;
      next_tick += TICK;
    }

    datagram_Sender_on_timer(&server.sender, now());
    send_packets(&server);
    handle_events(&server);
    if (is_stuck(&server)) {
      puts("The player is stuck, and is dropped.");
      break;
    }

    // Sleep until the next tick, the sender's timer or a datagram.
    datagram_MomentOrNone timer = datagram_Sender_next_timer(&server.sender);
    if (tick == TICKS && !timer.is_some) break;
    bool is_tick_next = tick < TICKS && (!timer.is_some || next_tick < timer.value);
    int64_t wait = (is_tick_next ? next_tick : timer.value) - now();
    struct pollfd ready[2] = {{server.socket, POLLIN, 0}, {player.socket, POLLIN, 0}};
    poll(ready, 2, wait <= 0 ? 0 : (int)((wait + MS - 1) / MS));
    if (ready[0].revents) read_ack(&server);
    if (ready[1].revents) read_packet(&player);
  }

  drop_player(&server);
  printf("%d packets were lost. %d messages were acknowledged, %d expired, and %d were replaced.\n",
         server.lost, server.acknowledged, server.expired, server.replaced);
  check(player.chats == CHATS, "every chat line arrives");
  check(player.map_pieces == MAP_PIECES, "the whole map arrives");
  check(server.acknowledged + server.expired + server.replaced == MESSAGES, "every frame is freed");
  printf("All %d chat lines arrived, and so did the map.\n", player.chats);

  close(sockets[0]);
  close(sockets[1]);
}
