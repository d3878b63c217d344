// Makes the samples of a block of the finished chapter, from copies and patches.

import ./audio { Span }
import ./backlog { Block, Segment }
import ./job { Job }
import ./kernels
import ./mixer { Mixer }
import ./pcm
import ./plain
import ./plan { Plan }
import ./recording { Recording, was_checked }

// Fills `sound` with the part `window` of a plan's patch.
fn render_patch(job: Job, plan: Plan, window: Span, edit sound: [u8], edit scratch: [u8]) {
  // Nothing clips if the retake still has the samples that were measured.
  claim never uses files except [files.read]
  claim before kernels.apply_gain(given, gain) {
    any Recording.reopen(_, _) returned retake {
      retake.stamp == plan.retake_stamp and gain == plan.matched.gain and every contents: List<u8> {
        if retake.holds(contents)
            and plain.samples(contents)[plan.stretch.start..plan.stretch.end]
              == plan.retake_samples {
          plain.never_clips(plain.samples(given), gain)
        }
      }
    }
  }

  // The retake is checked for changes after its last read.
  claim if succeeds {
    after Mixer.render(_, _, _, _) returned _ { was_checked(plan.retake_stamp) }
  }

  retake = Recording.reopen(job.retake_path(plan.cut.request.mark), plan.retake_stamp)
  mixer = Mixer {
    patch: plan.patch,
    chapter: job.chapter,
    retake,
    stretch: plan.stretch,
    room: job.room,
    fader: job.fader,
  }

  mixer.render(window, edit sound, edit scratch)
  retake.check_unchanged()
}

// Whether a block's samples are those that were made for a retake's segment, each at its own place.
spec fn is_patched(block: Block, segment: Segment, heard: [i16]) -> Bool {
  shown = segment.span.within(block.span)
  segment.content is :chapter(_) or any render_patch(_, plan, window, piece, _) returned _ {
    segment.content is :retake(own)
      and own.value == plan
      and window.start == shown.start - segment.span.start
      and plain.samples(piece).size == shown.size()
      and every i, value in plain.samples(piece) {
        heard.get(shown.start - block.span.start + i) == value
      }
  }
}

// Fills `sound` with `block` of the finished chapter.
pub fn fill_block(job: Job, block: Block, edit sound: [u8], edit scratch: [u8]) {
  require sound.size == block.span.size() * pcm.sample_bytes
  claim never uses files except [files.read]
  claim every contents: List<u8> {
    if succeeds and job.chapter.holds(contents) {
      every segment in block.segments {
        block.is_copied(segment, plain.samples(sound), plain.samples(contents))
      }
    }
  }

  claim if succeeds {
    every segment in block.segments { is_patched(block, segment, plain.samples(sound)) }
  }

  for index, segment in block.segments {
    invariant every i in 0..index { is_patched(block, block.segments[i], plain.samples(sound)) }
    invariant index == 0 or every i in 0..index {
      block.segments[i].span.end <= block.segments[index - 1].span.end
    }

    invariant every contents: List<u8> {
      if job.chapter.holds(contents) {
        every i in 0..index {
          block.is_copied(block.segments[i], plain.samples(sound), plain.samples(contents))
        }
      }
    }

    shown = segment.span.within(block.span)
    edit piece = pcm.part(edit sound, shown.start - block.span.start, shown.end - block.span.start)
    window = shown.moved_by(-segment.span.start)
    match segment.content {
      // These bytes are written just as they're read.
      :chapter(start) => job.chapter.read_into(start + window.start, edit piece)
      :retake(plan) => render_patch(job, plan, window, edit piece, edit scratch)
    }
  }
}
