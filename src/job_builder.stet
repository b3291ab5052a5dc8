// Turns a list, and what it changes, into a job for the journal.
import ./changes { FileChange }
import ./journal/job { Edit, Job, Prune, Step }
import ./moves { Move }
import ./prune { EmptiedFolders }
import ./tree { Tree }

spec fn are_edits_for(edits: [Edit], files: [FileChange]) -> Bool {
  edits.size == files.size and every at, file in files {
    edits[at].path == (file.old_path else file.new_path)
      and edits[at].permissions_from == file.permissions_from
  }
}

// Whether the job changes just these files, and makes just these moves.
pub spec fn is_job_for(job: Job, list: [Move], files: [FileChange]) -> Bool {
  are_edits_for(job.edits, files.filter(file => file.old_path is not none))
    and are_edits_for(job.late_edits, files.filter(file => file.old_path is none))
    and job.steps.size == list.size
    and every at, move in list {
      job.steps[at].from == move.from and job.steps[at].to == move.to
    }
}

// Whether each of these is a folder that's to be pruned.
pub spec fn are_prunes_for(prunes: [Prune], emptied: EmptiedFolders) -> Bool {
  every each in prunes {
    any _, folder in emptied { folder.path == each.path and folder.why_kept is none }
  }
}

fn edits_for(files: [FileChange]) -> List<Edit> {
  claim are_edits_for(result, files)

  files.map(file => Edit {
    path: file.old_path else file.new_path,
    old_text: file.old_text,
    new_text: file.new_text,
    permissions_from: file.permissions_from,
  })
}

// A folder is pruned once the moves have changed its file as usual, so it can still be kept then.
fn prunes_for(emptied: EmptiedFolders, after: Tree, files: [FileChange]) -> List<Prune> {
  claim are_prunes_for(result, emptied)

  if emptied.is_empty() { return [] }

  new_texts = Map.of(files, file => (file.folder, file.new_text))
  emptied.keys().filter(id => prune.is_pruned(emptied, id)).reversed().map(id => Prune {
    path: emptied[id].path,
    text: if new_texts.has(id) { new_texts[id] } else { after.folders[id].text },
  })
}

pub fn build(list: [Move], files: [FileChange], after: Tree, emptied: EmptiedFolders) -> Job {
  claim is_job_for(result, list, files) and are_prunes_for(result.prunes, emptied)

  Job {
    edits: edits_for(files.filter(file => file.old_path is not none)),
    steps: list.map(move => Step { from: move.from, to: move.to }),
    late_edits: edits_for(files.filter(file => file.old_path is none)),
    prunes: prunes_for(emptied, after, files),
  }
}
