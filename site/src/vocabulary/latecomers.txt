aced affordable cede credible endings fazed geared leafing should surfaced threaded warfare welfare

analyse analyses analysed analysing apologise apologises apologised apologising armour bedevilled
bedevilling behaviour behaviours cancelled cancelling catalogue catalogues chilli colourful cosier
cosiest dialled dialling favour favours favoured favouring favourite favourites fibre fibres flavour
flavours fuelled fuelling harbour harbours honoured honouring hypnotise hypnotises hypnotised
hypnotising labelled labelling labour labours laboured labouring lasagne lasagnes licence licences
marvellous meagre modelled modelling mould moulds moulded moulding mouldy mouldier mouldiest
neighbour neighbours odour omelette omelettes organise organises organised organising pedalled
pedalling programme programmes realise realises realised realising recognise recognises recognised
recognising savour savours savoured savouring savoury signalled signalling theatre theatres
travelled travelling vapour yodelled yodelling yoghurt yoghurts

acing administration administrations arming attorney attorneys authorities authority beginnings
cancer cancers ceded cedes ceding child coding commercial commercially commercials consumer
consumers cultural culturally democracies democracy democratic development developments difficulties
difficulty discussion discussions dyeing dyes economic economically economics economies emailed
emailing environment environmental environmentally environments executive executives faze fazes
fazing gearing generation generations individual individually individuals international
internationally internationals investment investments kidded kinds leafed leafs liquorice majorities
majority management managements masking mornings movement movements national nationally nationals
opportunities organisation organisations organization organizations paintings panicking panics
participant participants particularly performance performances plough ploughed ploughing ploughs
politics population populations practise practised practises practising pressures production
productions professional professionally professionals properties realities relationship
relationships religious religiously response responses responsibilities responsibility seating
securities security surfacing technologies threading traditional traditionally treatment treatments
unties untying wiring
