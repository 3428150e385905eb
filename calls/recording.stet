// Accepting a packet or rejecting it.

part of sideline

// Records a packet, in place of the oldest live footage if there's no other room. After a picture
// has been rejected, so are the frames that may depend on it, up to the next key frame, unless it
// only repeats the last one that was accepted. It also saves each booking whose end becomes live,
// and first cuts them all short if they have no room for the packet.
pub fn Store.record(edit self, header: Header, bytes: [u8]) fails Rejected {
  claim @recording()
    == (old self).recording() + if succeeds { [Packet { header, bytes }] } else { [] }
  claim every clip: Clip { @has_kept(clip, old self) }

  // A waiting booking is never lost, and is only cut short if the camera has exceeded its peak.
  claim every booking, _ in old @waiting {
    @is_waiting(booking) or @is_saved_whole(booking) or @saved.has((old self).clip_so_far(booking))
  }

  claim if @camera_has_kept_to_peak() {
    (old self).camera_has_kept_to_peak()
      and every booking, _ in old @waiting { @is_waiting(booking) or @is_saved_whole(booking) }
  }

  // A repeat is rejected, and changes nothing about what can follow, but for the test of a jump.
  spec is_repeat = (old self).is_live_repeat(Packet { header, bytes })

  claim if is_repeat {
    fails and @awaits_key_frame() == (old self).awaits_key_frame()
  }

  claim every next: Header, size: Size {
    if is_repeat and not @is_too_far_ahead(next.time) {
      @would_accept(next, size) == (old self).would_accept(next, size)
    }
  }

  // Whatever any other key frame is rejected for, no frame gets in until another key frame has.
  claim if header.kind is :key_frame {
    is_repeat or @awaits_key_frame() == fails
  } else if (old self).awaits_key_frame() {
    @awaits_key_frame() and (fails or header.kind is :sound)
  }

  // The same goes for any other frame, unless it's empty or couldn't have been shown.
  claim if header.kind is :frame and fails and not is_repeat {
    @awaits_key_frame() or (fails :empty) or (fails :needs_key_frame)
  }

  // A packet that's too far ahead never gets in, and no other is rejected for that.
  spec is_stray = (old self).is_too_far_ahead(header.time)

  claim @last_offered_time() == header.time
  claim if is_stray { fails }
  claim if fails :too_far_ahead(greatest) {
    is_stray and @is_greatest_time(greatest) and (header.kind is :sound or @awaits_key_frame())
  }

  // Nor does a sound that lasts longer than the longest jump.
  claim if header.kind is :sound and @settings.longest_jump is some(jump) {
    header.duration <= jump or fails
  }

  // A good packet that follows another is never taken for a stray, however many were rejected.
  claim if (old self).last_offered_time() is some(previous) {
    if camera.may_send_next(@settings, previous, header.time) { not is_stray }
  }

  // A stray costs no footage, and what could have come next still can, unless that depends on it.
  claim if fails { @live() == (old self).live() }
  claim succeeds == (old self).would_accept(header, bytes.size)
  claim every next: Header, size: Size {
    if is_stray and (old self).would_accept(next, size) {
      @would_accept(next, size) or (next.kind is :frame and header.kind is not :sound)
    }
  }

  if @rejection(header, bytes.size) is some(reason) {
    match @cost_of_rejecting(header, bytes, reason) {
      :nothing => {}
      :leading_frame => @meter.add_leading_frame(header, bytes.size)
      :lost_picture => {
        @timeline.wait_for_key_frame()
        @meter.note_lost_picture()
      }
    }

    @timeline.note_offer(header.time)
    fail reason
  }

  proof next_packet_is_allowed_for(self, Packet { header, bytes })
  @make_way_for(bytes.size)
  @append(header, bytes)
  @save_finished_bookings()
}

fn Store.append(edit self, header: Header, bytes: [u8]) {
  proved require bytes.size > 0 and @timeline.rejection(header) is none and @can_hold(bytes.size)
  claim @recording() == (old self).recording() + [Packet { header, bytes }]
  claim every clip: Clip { @has_kept(clip, old self) }
  claim @last_offered_time() == header.time
  claim @awaits_key_frame() == ((old self).awaits_key_frame() and header.kind is not :key_frame)

  @timeline.add(Entry { header, position: @ring.end, size: bytes.size })

  // The ring tests this, and can't find it false.
  prove @ring.held == 0 or @ring.chunks_to_open(bytes.size) <= @ring.unpinned
  @ring.append(bytes)
  @timeline.forget_before(@ring.start)
  @meter.add(header, bytes.size)

  spec recorded = Packet { header, bytes }
  prove @recording() == (old self).recording() + [recorded]
  prove every _, saved in @saved {
    every place in saved.places { (old @ring).pins(place.piece.chunk) > 0 }
  }

  prove every _, saved in @saved {
    every place in saved.places { @ring.has_kept(place.piece, old @ring) }
  }

  prove every clip, saved in @saved {
    can_read(saved.places, @ring) and plays(slices_at(saved.places, @ring), @recording(), clip.span)
  } by {
    reads_the_same(saved.places, @ring, old @ring)
    still_plays(slices_at(saved.places, @ring), (old self).recording(), clip.span, recorded)
  }
}

fn Store.rejection(self, header: Header, size: Size) -> Rejected? {
  claim if @is_too_far_ahead(header.time) { result is not none }

  // Empty packets would fill the index, since they never push older ones out.
  if size == 0 { return :empty }

  limit = @ring.largest_append()
  if size > limit { :too_large(limit) } else { @timeline.rejection(header) }
}

// What a rejected packet costs, apart from itself.
type Cost =
  | nothing
  | leading_frame  // No frame needs it, but the camera would seem quieter if it weren't counted.
  | lost_picture   // The frames up to the next key frame may need it, so they're lost too.

fn Store.cost_of_rejecting(self, header: Header, bytes: [u8], reason: Rejected) -> Cost {
  match (header.kind, reason) {
    (:sound, _) | (:frame, :empty) => :nothing

    // Either frames are waiting already, or this one is shown before the key frame that ended that.
    (:frame, :needs_key_frame) if @timeline.unbroken_since is none => :nothing
    (:frame, :needs_key_frame) => :leading_frame
    else => if @repeats_last_picture(header, bytes) { :nothing } else { :lost_picture }
  }
}

// Once any of that picture has been overwritten, there's nothing to compare with.
fn Store.repeats_last_picture(self, header: Header, bytes: [u8]) -> Bool {
  claim result == @is_live_repeat(Packet { header, bytes })

  last = @timeline.last_live_picture() else return false
  last.header == header and last.size == bytes.size and @ring.has_at(last.position, bytes)
}
