# Who Could Still File

Works out who could still place a lien on a home building job, and for how much. See SPEC.md.
