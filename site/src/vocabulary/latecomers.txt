aced affordable cede credible endings fazed geared leafing should surfaced threaded warfare welfare
