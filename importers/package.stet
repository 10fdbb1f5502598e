stet 55

// This file makes the folder a project of its own, which the package's checks pass over. Its
// programs only build once the package has been added, as test/importers.sh does.
