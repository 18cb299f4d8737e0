// The files and folders that the command line names.
pub data Places { register: Path, staging: Path, public: Path, notes: Path, signoffs: Path? = none }
